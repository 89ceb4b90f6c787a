// These tests run the real main on a simulated machine.
import server/scenarios {
  CommandResult, check_all_or_nothing, check_concurrent, read_file, run_command, write_file,
}
import ./end_to_end/harness {
  command, expect_refusal, header, incomplete, incomplete_lot, left_out, lot_command, lot_header,
  one_conflict, one_die_map, plain_wafer, rows, with_files,
}
import ./end_to_end/lot { expect_reports_of_plain_lot, with_lot }

fn with_tool(scene: fn()) { with_files(plain_wafer, scene) }

test "a merge with no conflicts saves its reports and exits with 0" with scenarios {
  with_tool(() => {
    expect run_command(command) == CommandResult {}
    expect rows("map") == ["0,0,1,pass,1,1", "1,0,2,hard_fail,2,3", "2,0,,untested,,"]
    expect rows("summary").has("all,,total,3") and rows("conflicts").is_empty()
    expect read_file("out/missing.csv") == "reason,stream,site,x,y\n"
  })
}

test "without --pass, no bin but 1 is good" with scenarios {
  with_tool(() => {
    numbers = List.filled_by(256, number => number).filter(number => number != 8)
    write_file("map", "x,y,site\n" + numbers.map(number => "{number},0,1\n").join(""))
    write_file("a", header + numbers.map(number => "1,1,{number},0,{number}\n").join(""))
    expect run_command("--contact 8 --out out map a") == CommandResult {}
    expect rows("map").filter(row => not row.contains("hard_fail")) == ["1,0,1,pass,1,1"]
  })
}

test "--pass replaces the default of bin 1" with scenarios {
  with_tool(() => {
    expect run_command("--pass 2 --pass 3 {command}") == CommandResult {}
    expect rows("map") == ["0,0,1,hard_fail,1,1", "1,0,2,pass,2,3", "2,0,,untested,,"]
  })
}

test "a merge with conflicts saves its reports and exits with 1" with scenarios {
  with_tool(() => {
    write_file("b", "{header}2,3,0,0,5\n2,1,1,0,8\n")
    expect run_command(command) == CommandResult {
      exit_code: 1,
      stderr: "touchdown-merge: 1 conflict, listed in conflicts.csv\n",
    }

    expect rows("map") == ["0,0,1,pass,1,1", "1,0,8,contact,1,2", "2,0,,untested,,"]
    expect rows("conflicts") == ["0,0,outside_footprint,5,hard_fail,2,3,1,pass,1,1"]
  })
}

test "the reports keep x and y, keep the dies in order and sort the sites" with scenarios {
  with_tool(() => {
    write_file("map", "x,y,site\n3,-2,10\n-2,3,9\n3,4,\n-2,3,10\n-2,-5,2\n")
    write_file("a", "{header}10,1,3,-2,1\n10,2,-2,3,1\n10,3,-2,-5,6\n")
    write_file("b", "{header}9,1,-2,3,12\n2,1,-2,-5,5\n2,2,4,3,1\n")
    expect run_command(command).exit_code == 1
    expect rows("map") == [
      "3,-2,1,pass,10,1",
      "-2,3,12,hard_fail,9,1",
      "3,4,,untested,,",
      "-2,-5,5,hard_fail,2,1",
    ]
    expect rows("summary") == [
      "all,1,pass,1",
      "all,5,hard_fail,1",
      "all,12,hard_fail,1",
      "all,,untested,1",
      "all,,total,4",
      "2,5,hard_fail,1",
      "2,,total,1",
      "9,12,hard_fail,1",
      "9,,total,1",
      "10,1,pass,1",
      "10,,total,1",
    ]
    expect rows("conflicts") == [
      "4,3,not_on_map,1,pass,2,2,,,,",
      "-2,3,contradiction,1,pass,10,2,12,hard_fail,9,1",
      "-2,-5,outside_footprint,6,hard_fail,10,3,5,hard_fail,2,1",
    ]
  })
}

test "one site's results in two streams give the same reports in either order" with scenarios {
  with_tool(() => {
    write_file("map", "x,y,site\n0,0,1\n1,0,1\n2,0,\n")

    // On each line, the two streams have the same site and touchdown. They differ only in y, then
    // only in x, and then only in the bin.
    write_file("a", "{header}1,1,7,5,1\n1,2,7,5,1\n1,3,0,0,6\n1,4,1,0,9\n")
    write_file("b", "{header}1,1,7,4,1\n1,2,6,5,1\n1,3,0,0,5\n1,4,1,0,8\n")
    expect run_command("--contact 8 --contact 9 --out out map {each("a b", "b a")}").exit_code == 1
    expect rows("map") == ["0,0,5,hard_fail,1,3", "1,0,9,contact,1,4", "2,0,,untested,,"]
    expect rows("conflicts") == [
      "7,4,not_on_map,1,pass,1,1,,,,",
      "7,5,not_on_map,1,pass,1,1,,,,",
      "6,5,not_on_map,1,pass,1,2,,,,",
      "7,5,not_on_map,1,pass,1,2,,,,",
      "0,0,contradiction,6,hard_fail,1,3,5,hard_fail,1,3",
    ]
  })
}

test "bad input exits with 2 and saves nothing" with scenarios {
  with_tool(() => {
    expect_refusal("{command} c", 2, "c: no such file or folder")
    expect_refusal("{command} ./a", 2, "./a: this stream was given twice")
    expect_refusal("{command} ././a", 2, "././a: this stream was given twice")
    expect_refusal("{command} b", 2, "b: this stream was given twice")

    write_file("b", "{header}2,3,1,0,-1\n")
    expect_refusal(command, 2, "b: line 2: bin: can't be negative")

    write_file("map", "")
    expect_refusal(command, 2, "map: it ended before its header")
  })
}

test "a wrong command line exits with 2" with scenarios {
  with_tool(() => {
    for (arguments, complaint) in [
      ("--out out map a b", "--contact"),
      ("--contact 8 --out out map", "STREAM"),
      ("--contact 1 {command}", "a bin can't be both --pass and --contact"),
      ("--pass 1 --pass 9 {command} --contact 9", "a bin can't be both --pass and --contact"),
    ] {
      outcome = run_command(arguments)
      expect outcome.exit_code == 2 and outcome.stderr.contains(complaint)
    }
  })
}

test "an output folder that can't be made is reported before any stream is read" with scenarios {
  with_tool(() => {
    write_file("b", "damaged\n")
    write_file("out/notes", "mine")
    expect_refusal(command, 3, `can't save: "out": it already exists`)
    expect_refusal(
      "--contact 8 --out missing/out map a b",
      3,
      `can't save: "missing/out": no such file or folder`,
    )
    expect read_file("out/notes") == "mine"
  })
}

test "two merges into one folder don't mix their reports" with scenarios {
  with_tool(() => check_concurrent(command, "--contact 8 --out out map a"))
}

test "whatever fails, all four reports are saved or none is" with scenarios {
  with_tool(() => check_all_or_nothing(command))
}

test "--warm-up takes only a whole number from 0" with scenarios {
  with_tool(() => {
    outcome = run_command("--warm-up {each("-1", "1.5", "two", "''")} {command}")
    expect outcome.exit_code == 2 and outcome.stderr.contains("warm-up")
    expect read_file("out/map.csv") is none
  })
}

test "the help says what --warm-up needs" with scenarios {
  with_tool(() => {
    expect run_command("--help").stdout.contains("touchdowns that restart on each wafer")
  })
}

test "a second --warm-up, --lot or --out is refused" with scenarios {
  with_tool(() => {
    write_file("map", "x,y,site\n0,0,1\n")
    write_file("a", "{header}1,1,0,0,1\n")
    write_file("b", "{lot_header}W1,1,1,0,0,1\n")
    write_file("lot", "wafer\nW1\nW2\n")
    write_file("other", "wafer\nW1\n")
    (name, arguments) = each(
      ("--warm-up", "--warm-up 2 --warm-up 0 --out out map a"),
      ("--lot", "--lot lot --lot other --out out map b"),
      ("--out", "--out out -o next map a"),
    )
    outcome = run_command("--contact 8 {arguments}")
    expect outcome.exit_code == 2 and outcome.stderr.contains("{name} was given twice")
  })
}

test "a repeat is refused before any stream is read, even with the same value" with scenarios {
  with_lot(b: "damaged\n", () => {
    (name, value) = each(("--warm-up", "1"), ("--lot", "lot"), ("--out", "out"))
    again = name + each(" ", "=") + value
    expect_refusal("--warm-up 1 {lot_command} {again}", 2, "{name} was given twice (see --help)")
  })
}

test "the other options may be repeated" with scenarios {
  with_lot(() => {
    again = each("--require-end", "--contact 8", "--pass 1")
    expect run_command("--require-end --pass 1 {lot_command} {again}") == CommandResult {}
    expect_reports_of_plain_lot()
  })
}

test "every --pass and every --contact counts" with scenarios {
  a = "{header}1,1,0,0,1\n1,1,1,0,9\n1,2,1,0,2\n1,3,1,0,3\n"
  with_files([("map", "x,y,site\n0,0,1\n1,0,1\n"), ("a", a)], () => {
    expect run_command("--pass 2 --pass 3 --contact 8 --contact 9 --out out map a")
      == CommandResult { exit_code: 1, stderr: one_conflict }
    expect rows("map") == ["0,0,1,hard_fail,1,1", "1,0,2,pass,1,2"]
  })
}

test "columns are found by their names, so x and y aren't swapped" with scenarios {
  a = "bin,y,x,touchdown,site\r\n\r\n\"1\",-2,-1,1,0\r\n5,-1,-2,2,0\r\n"
  with_files([("map", "site,y,x\r\n0,-2,-1\r\n"), ("a", a)], () => {
    expect run_command("--contact 8 --out out map a")
      == CommandResult { exit_code: 1, stderr: one_conflict }
    expect rows("map") == ["-1,-2,1,pass,0,1"]
    expect rows("conflicts") == ["-2,-1,not_on_map,5,hard_fail,0,2,,,,"]
  })
}

test "a bin that's both --pass and --contact saves nothing" with scenarios {
  with_files([("map", one_die_map), ("a", "{header}1,1,0,0,8\n")], () => {
    expect_refusal(
      "--pass 8 --contact 8 --out out map a",
      2,
      "a bin can't be both --pass and --contact (see --help)",
    )
  })
}

test "a stream that's given twice saves nothing" with scenarios {
  with_files([("map", one_die_map), ("a", "{header}1,1,0,0,1\n")], () => {
    expect_refusal("--contact 8 --out out map a ./a", 2, "./a: this stream was given twice")
  })
}

test "an output folder that exists is left as it was" with scenarios {
  with_files([("map", one_die_map), ("a", "damaged\n"), ("out/notes.txt", "mine\n")], () => {
    expect_refusal("--contact 8 --out out map a", 3, `can't save: "out": it already exists`)
    expect read_file("out/notes.txt") == "mine\n"
  })
}
