// End-to-end tests of the command line, of input that's refused and of the output folder. The tests
// of what a merge gives are in end_to_end/.
import server/scenarios {
  CommandResult, check_all_or_nothing, check_concurrent, read_file, run_command,
}
import ./end_to_end/harness {
  command, expect_refusal, header, lot_command, lot_header, one_die_map, plain_a, plain_map,
  plain_wafer, with_files,
}
import ./end_to_end/lot { expect_reports_of_plain_lot, with_lot }

// The command line.

test "a wrong command line exits with 2" with scenarios {
  with_files(plain_wafer, () => {
    for (arguments, complaint) in [
      ("--out out map a b", "--contact"),
      ("--contact 8 --out out map", "STREAM"),
      ("--contact 1 {command}", "a bin can't be both --pass and --contact"),
      ("--pass 1 --pass 9 {command} --contact 9", "a bin can't be both --pass and --contact"),
    ] {
      outcome = run_command(arguments)
      expect outcome.exit_code == 2 and outcome.stderr.contains(complaint)
    }
  })
}

test "a bin that's both --pass and --contact saves nothing" with scenarios {
  with_files([("map", one_die_map), ("a", "{header}1,1,0,0,8\n")], () => {
    expect_refusal(
      "--pass 8 --contact 8 --out out map a",
      2,
      "a bin can't be both --pass and --contact (see --help)",
    )
  })
}

test "--warm-up takes only a whole number from 0" with scenarios {
  with_files(plain_wafer, () => {
    outcome = run_command("--warm-up {each("-1", "1.5", "two", "''")} {command}")
    expect outcome.exit_code == 2 and outcome.stderr.contains("warm-up")
    expect read_file("out/map.csv") is none
  })
}

test "the help says what --warm-up needs" with scenarios {
  with_files([], () => {
    expect run_command("--help").stdout.contains("touchdowns that restart on each wafer")
  })
}

test "a second --warm-up, --lot or --out is refused" with scenarios {
  files: [(Str, [u8])] = [
    ("map", one_die_map),
    ("a", "{header}1,1,0,0,1\n"),
    ("b", "{lot_header}W1,1,1,0,0,1\n"),
    ("lot", "wafer\nW1\nW2\n"),
    ("other", "wafer\nW1\n"),
  ]
  with_files(files, () => {
    (name, arguments) = each(
      ("--warm-up", "--warm-up 2 --warm-up 0 --out out map a"),
      ("--lot", "--lot lot --lot other --out out map b"),
      ("--out", "--out out -o next map a"),
    )
    outcome = run_command("--contact 8 {arguments}")
    expect outcome.exit_code == 2 and outcome.stderr.contains("{name} was given twice")
  })
}

test "a repeat is refused before any stream is read, even with the same value" with scenarios {
  with_lot(b: "damaged\n", () => {
    (name, value) = each(("--warm-up", "1"), ("--lot", "lot"), ("--out", "out"))
    again = name + each(" ", "=") + value
    expect_refusal("--warm-up 1 {lot_command} {again}", 2, "{name} was given twice (see --help)")
  })
}

test "the other options may be repeated" with scenarios {
  with_lot(() => {
    again = each("--require-end", "--contact 8", "--pass 1")
    expect run_command("--require-end --pass 1 {lot_command} {again}") == CommandResult {}
    expect_reports_of_plain_lot()
  })
}

// Input that's refused.

test "a stream that's given twice saves nothing" with scenarios {
  with_files([("map", one_die_map), ("a", "{header}1,1,0,0,1\n")], () => {
    expect_refusal("--contact 8 --out out map a ./a", 2, "./a: this stream was given twice")
  })
}

test "a stream that's missing or repeated is named as it was typed" with scenarios {
  with_files(plain_wafer, () => {
    expect_refusal("{command} c", 2, "c: no such file or folder")
    for again in ["./a", "././a", "b"] {
      expect_refusal("{command} {again}", 2, "{again}: this stream was given twice")
    }
  })
}

test "bad input exits with 2 and saves nothing" with scenarios {
  // The map is read first, so its damage is reported in place of the stream's.
  (map, message) =
    each((plain_map, "b: line 2: bin: can't be negative"), ("", "map: it ended before its header"))
  with_files([("map", map), ("a", plain_a), ("b", "{header}2,3,1,0,-1\n")], () => {
    expect_refusal(command, 2, message)
  })
}

// The output folder.

test "an output folder that can't be made is reported before any stream is read" with scenarios {
  b = "damaged\n"
  with_files([("map", plain_map), ("a", plain_a), ("b", b), ("out/notes", "mine")], () => {
    expect_refusal(command, 3, `can't save: "out": it already exists`)
    expect_refusal(
      "--contact 8 --out missing/out map a b",
      3,
      `can't save: "missing/out": no such file or folder`,
    )
    expect read_file("out/notes") == "mine"
  })
}

test "an output folder that exists is left as it was" with scenarios {
  with_files([("map", one_die_map), ("a", "damaged\n"), ("out/notes.txt", "mine\n")], () => {
    expect_refusal("--contact 8 --out out map a", 3, `can't save: "out": it already exists`)
    expect read_file("out/notes.txt") == "mine\n"
  })
}

test "two merges into one folder don't mix their reports" with scenarios {
  with_files(plain_wafer, () => check_concurrent(command, "--contact 8 --out out map a"))
}

test "whatever fails, all four reports are saved or none is" with scenarios {
  with_files(plain_wafer, () => check_all_or_nothing(command))
}
