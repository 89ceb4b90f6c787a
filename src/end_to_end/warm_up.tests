// Examples of --warm-up.
import server/scenarios { CommandResult, run_command }
import ./harness {
  command, expect_refusal, header, incomplete, incomplete_lot, left_out, lot_command, lot_header,
  one_conflict, one_die_map, plain_wafer, rows, with_files,
}

const two_wafers = "wafer\nW1\nW2\n"

// Site 1 covers die 0,0, and site 2 covers die 1,0. With --lot, the wafers are W1 and W2.
fn with_two_dies(a: Str, b: Str, scene: fn()) {
  with_files([("lot", two_wafers), ("map", "x,y,site\n0,0,1\n1,0,2\n"), ("a", a), ("b", b)], scene)
}

test "dies get their bins from the results after the warm-up" with scenarios {
  a = "{header}1,1,0,0,8\n1,2,0,0,1\n1,3,0,0,1\n"
  with_two_dies(a, "{header}2,1,1,0,8\n2,3,1,0,5\n", () => {
    expect run_command("--warm-up 2 {command}")
      == CommandResult { stderr: left_out("3 warm-up results") }
    expect rows("map") == ["0,0,1,pass,1,3", "1,0,5,hard_fail,2,3"]
  })
}

test "a pass in the warm-up's last touchdown is still owed, and one in the next isn't"
    with scenarios {
  with_two_dies("{header}1,1,0,0,8\n1,3,0,0,1\n", "{header}2,2,1,0,1\n", () => {
    expect run_command("--warm-up 2 {command}")
      == CommandResult { exit_code: 4, stderr: left_out("2 warm-up results") + incomplete }
    expect rows("map") == ["0,0,1,pass,1,3", "1,0,,untested,,"]
    expect rows("missing") == ["no_result,,2,1,0"]

    expect run_command("--warm-up 1 --contact 8 --out next map a b")
      == CommandResult { stderr: left_out("1 warm-up result") }
  })
}

test "--warm-up 0 leaves out touchdown 0, which is otherwise merged" with scenarios {
  with_two_dies("{header}1,0,0,0,1\n", "{header}2,1,1,0,1\n", () => {
    expect run_command("--warm-up 0 {command}")
      == CommandResult { exit_code: 4, stderr: left_out("1 warm-up result") + incomplete }
    expect run_command("--contact 8 --out all map a b") == CommandResult {}
  })
}

test "a die that failed hard in the warm-up isn't shipped on its retest" with scenarios {
  with_two_dies("{header}1,1,0,0,8\n1,2,0,0,5\n1,3,0,0,1\n", "{header}2,3,1,0,1\n", () => {
    expect run_command("--warm-up 2 {command}")
      == CommandResult { exit_code: 1, stderr: left_out("1 warm-up result") + one_conflict }
    expect rows("map") == ["0,0,5,hard_fail,1,2", "1,0,1,pass,2,3"]
    expect rows("conflicts") == ["0,0,contradiction,1,pass,1,3,5,hard_fail,1,2"]
  })
}

test "a warm-up hard fail that its die keeps isn't counted as left out" with scenarios {
  with_files([("map", one_die_map), ("a", "{header}1,1,0,0,5\n1,3,0,0,1\n")], () => {
    expect run_command("--contact 8 --warm-up 2 --out out map a")
      == CommandResult { exit_code: 1, stderr: one_conflict }
    expect rows("map") == ["0,0,5,hard_fail,1,1"]
  })
}

test "a warm-up row still counts as a line in a tie" with scenarios {
  // Without it, the lines would tie too, and bin 5 would be first.
  with_two_dies("{header}1,1,0,0,8\n1,2,0,0,5\n", "{header}1,2,0,0,6\n2,2,1,0,1\n", () => {
    expect run_command("--warm-up 1 {command}").exit_code == 1
    expect rows("map")[0] == "0,0,6,hard_fail,1,2"
  })
}

test "a damaged line in the warm-up is still damage" with scenarios {
  with_two_dies("{header}1,1,0,0,x\n1,3,0,0,1\n", "{header}2,3,1,0,1\n", () => {
    expect_refusal("--warm-up 2 {command}", 2, "a: line 2: bin: must be a whole number")
  })
}

// A warm-up that's missing.

test "a warm-up that has no results is missing, even with --warm-up 0" with scenarios {
  with_files(plain_wafer, () => {
    expect run_command("--warm-up 0 {command}")
      == CommandResult { exit_code: 4, stderr: incomplete }
    expect rows("missing") == ["no_warm_up,,,,"]
  })
}

test "a missing warm-up is listed between unfinished streams and owed results" with scenarios {
  with_two_dies("{header}1,2,0,0,1\n", "", () => {
    expect run_command("--contact 8 --require-end --warm-up 1 --out out map a")
      == CommandResult { exit_code: 4, stderr: incomplete }
    expect rows("missing") == ["unfinished,a,,,", "no_warm_up,,,,", "no_result,,2,1,0"]
  })
}

test "one site's warm-up result is enough for its wafer, even a contact failure" with scenarios {
  with_two_dies("{header}1,1,0,0,8\n1,2,0,0,1\n", "{header}2,2,1,0,1\n", () => {
    expect run_command("--warm-up 1 {command}")
      == CommandResult { stderr: left_out("1 warm-up result") }
  })
}

test "a result from outside its site's footprint doesn't show a warm-up" with scenarios {
  with_two_dies("{header}1,1,1,0,1\n1,2,0,0,1\n", "{header}2,2,1,0,1\n", () => {
    expect run_command("--warm-up 1 {command}")
      == CommandResult { exit_code: 4, stderr: one_conflict + incomplete }

    expect rows("missing") == ["no_warm_up,,,,"]
  })
}

// The warm-up in a lot.

const warming_lot_a = "{lot_header}W1,1,1,0,0,8\nW1,1,2,0,0,1\nW2,1,1,0,0,8\nW2,1,2,0,0,1\n"

test "every wafer of a lot has the warm-up, and contacts.csv leaves it out" with scenarios {
  b = "{lot_header}W1,2,1,1,0,1\nW1,2,2,1,0,8\nW1,2,3,1,0,1\nW2,2,1,1,0,8\nW2,2,2,1,0,5\n"
  with_two_dies(warming_lot_a, b, () => {
    expect run_command("--warm-up 1 {lot_command}")
      == CommandResult { stderr: left_out("4 warm-up results") }
    expect rows("contacts")
      == ["W1,1,1,0", "W1,2,2,1", "W2,1,1,0", "W2,2,1,0", "all,1,2,0", "all,2,3,1"]
  })
}

test "a warm-up pass adds nothing to a wafer's yield" with scenarios {
  with_two_dies(warming_lot_a, "{lot_header}W1,2,1,1,0,1\nW1,2,2,1,0,1\nW2,2,1,1,0,1\n", () => {
    expect run_command("--warm-up 1 {lot_command}") == CommandResult {
      exit_code: 4,
      stderr: left_out("4 warm-up results") + incomplete_lot("1 missing row"),
    }

    expect rows("yield")[1] == "W2,2,1,0,0,1,100.00,0,1"
  })
}

// Site 1 covers die 0,0 of wafers W1 and W2, and sends these rows.
fn with_one_die_lot(sent: Str, scene: fn()) {
  with_files([("lot", two_wafers), ("map", one_die_map), ("a", "{lot_header}{sent}end\n")], scene)
}

const one_die_command = "--contact 8 --require-end --warm-up 1 --lot lot --out out map a"

test "a wafer whose touchdowns didn't restart had no warm-up, so it's incomplete" with scenarios {
  with_one_die_lot("W1,1,1,0,0,1\nW1,1,2,0,0,1\nW2,1,3,0,0,1\n", () => {
    expect run_command(one_die_command) == CommandResult {
      exit_code: 4,
      stderr: left_out("1 warm-up result") + incomplete_lot("1 missing row"),
    }

    expect rows("wafers/W1/missing").is_empty() and rows("wafers/W2/missing") == ["no_warm_up,,,,"]
    expect rows("wafers/W2/map") == ["0,0,1,pass,1,3"]
    expect rows("yield")
      == ["W1,1,1,0,0,0,100.00,0,0", "W2,1,1,0,0,0,100.00,0,1", "all,2,2,0,0,0,100.00,0,1"]
  })
}

test "a lot whose touchdowns restart is complete" with scenarios {
  with_one_die_lot("W1,1,1,0,0,1\nW1,1,2,0,0,1\nW2,1,1,0,0,1\nW2,1,2,0,0,1\n", () => {
    expect run_command(one_die_command) == CommandResult { stderr: left_out("2 warm-up results") }
  })
}

test "a wafer with no tested die isn't said to lack its warm-up" with scenarios {
  sent = "W1,1,1,0,0,1\nW1,1,2,0,0,1\n" + each("", "W2,2,3,0,0,1\n", "W2,1,1,0,0,1\n")
  with_one_die_lot(sent, () => {
    expect run_command(one_die_command).exit_code == 4
    expect rows("wafers/W2/missing") == ["no_result,,1,0,0"]
  })
}
