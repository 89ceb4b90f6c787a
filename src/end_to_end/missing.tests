// Examples of owed results, `end` and --require-end.
import server/scenarios { CommandResult, read_file, run_command }
import ./harness {
  command, expect_refusal, header, incomplete, one_conflict, one_die_map, plain_a, plain_b,
  plain_map, rows, with_files,
}

// Site 1 covers dies 0,0 and 1,0, and passes both. Site 2 also covers 1,0.
const shared_die_map = "x,y,site\n0,0,1\n1,0,1\n1,0,2\n"
const site_1 = "{header}1,1,0,0,1\n1,2,1,0,1\n"
const site_1_ended = "{site_1}end\n"

fn with_shared_die(a: Str, b: Str, scene: fn()) {
  with_files([("map", shared_die_map), ("a", a), ("b", b)], scene)
}

test "a site whose stream is left out still owes its result" with scenarios {
  with_files([("map", shared_die_map), ("a", site_1)], () => {
    expect run_command("--contact 8 --out out map a")
      == CommandResult { exit_code: 4, stderr: incomplete }
    expect read_file("out/missing.csv") == "reason,stream,site,x,y\nno_result,,2,1,0\n"
    expect rows("map") == ["0,0,1,pass,1,1", "1,0,1,pass,1,2"]
  })
}

test "a result for another die doesn't pay what's owed, and its conflict is announced"
    with scenarios {
  with_shared_die(site_1, "{header}2,1,0,0,5\n", () => {
    expect run_command(command) == CommandResult { exit_code: 4, stderr: one_conflict + incomplete }

    expect rows("missing") == ["no_result,,2,1,0"]
  })
}

test "what's owed is in the map's order, and then by site number" with scenarios {
  map = "x,y,site\n3,-2,10\n-2,3,9\n3,4,\n3,-2,9\n3,-2,10\n3,-2,2\n"
  with_files([("map", map), ("a", "{header}2,1,3,-2,8\n")], () => {
    expect run_command("--contact 8 --out out map a").exit_code == 4
    expect rows("missing") == ["no_result,,9,3,-2", "no_result,,10,3,-2", "no_result,,9,-2,3"]
  })
}

test "with --require-end, a stream that stops before its retest is unfinished" with scenarios {
  with_shared_die(site_1_ended, "{header}2,1,1,0,1\n", () => {
    expect run_command("--require-end {command}")
      == CommandResult { exit_code: 4, stderr: incomplete }
    expect read_file("out/missing.csv") == "reason,stream,site,x,y\nunfinished,b,,,\n"
  })
}

test "with the retest and its `end`, nothing is missing and the die fails" with scenarios {
  with_shared_die(site_1_ended, "{header}2,1,1,0,1\n2,3,1,0,5\nend\n", () => {
    expect run_command("--require-end {command}") == CommandResult {
      exit_code: 1,
      stderr: "touchdown-merge: 2 conflicts, listed in conflicts.csv\n",
    }

    expect rows("missing").is_empty() and rows("map").has("1,0,5,hard_fail,2,3")
  })
}

test "without --require-end, a stream may have an `end` or not" with scenarios {
  a = "site,touchdown,x,y,bin\r\n1,1,0,0,1\r\n1,2,1,0,1\r\nend\r\n\r\n"
  b = "{header}2,1,1,0,8\n"
  with_files([("map", plain_map), ("a", a), ("b", b)], () => {
    expect run_command(command) == CommandResult {} and rows("missing").is_empty()
  })
}

test "with --require-end, a line that was cut off is no result" with scenarios {
  with_shared_die(site_1_ended, "{header}2,1,1,0,1", () => {
    expect run_command("--require-end {command}")
      == CommandResult { exit_code: 4, stderr: incomplete }
    expect rows("missing") == ["unfinished,b,,,", "no_result,,2,1,0"]
  })
}

test "without --require-end, a line that was cut off saves nothing" with scenarios {
  with_files([("map", one_die_map), ("a", "{header}1,1,0,0,1")], () => {
    expect_refusal(
      "--contact 8 --out out map a",
      2,
      "a: line 2: it doesn't end with a newline, so it may have been cut off",
    )
  })
}

test "a row after `end` is damage, with or without --require-end" with scenarios {
  with_shared_die(site_1_ended, "{header}2,1,1,0,1\nend\n2,3,1,0,5\n", () => {
    arguments = each(command, "--require-end {command}")
    expect_refusal(arguments, 2, "b: line 4: only blank lines may follow `end`")
  })
}

test "--require-end excuses no other damage, nor a map that was cut off" with scenarios {
  strict = "--require-end {command}"
  short_row = "b: line 2: a row has a different number of cells than the header"
  cut_map = "map: line 2: it doesn't end with a newline, so it may have been cut off"
  (map, b, arguments, message) = each(
    (shared_die_map, "{header}2,1,1,0\n", strict, short_row),
    (shared_die_map, "", "{strict} c", "c: no such file or folder"),
    ("x,y,site\n0,0,1", "", strict, cut_map),
  )
  with_files([("map", map), ("a", site_1_ended), ("b", b)], () => {
    expect_refusal(arguments, 2, message)
  })
}

test "an unfinished stream is named as it was given, in quotes if it needs them" with scenarios {
  with_files([("map", plain_map), ("a", plain_a), ("b", plain_b), (`c,"d"`, "")], () => {
    expect run_command(`--require-end --contact 8 --out out map ./b 'c,"d"' a`).exit_code == 4
    expect rows("missing") == ["unfinished,./b,,,", `unfinished,"c,""d""",,,`, "unfinished,a,,,"]
  })
}

// The rows can't show that site 1 had a writer of its own, which died before its retest.
test "one `end` finishes every site in its stream, so the help asks for a single writer"
    with scenarios {
  a = "{header}1,1,0,0,1\n2,1,1,0,1\nend\n"
  with_files([("map", "x,y,site\n0,0,1\n1,0,2\n"), ("a", a)], () => {
    expect run_command("--contact 8 --require-end --out out map a") == CommandResult {}
    expect rows("map") == ["0,0,1,pass,1,1", "1,0,1,pass,2,1"]
    expect run_command("--help").stdout
      .contains("may carry several sites, but needs a single writer")
  })
}
