// Examples of merging a whole lot.
import server/scenarios { CommandResult, check_all_or_nothing, read_file, run_command }
import ./harness {
  command, expect_refusal, header, incomplete_lot, left_out, lot_command, lot_header, one_die_map,
  one_stray, rows, with_files,
}

const lot_map = "x,y,site\n0,0,1\n1,0,1\n2,0,2\n3,0,\n"
const rows_a = "W1,1,1,0,0,8\nW1,1,2,1,0,1\nW1,1,3,0,0,1\nW2,1,1,0,0,5\nW2,1,2,1,0,8\n"
const rows_b = "W2,2,1,2,0,1\nW1,2,1,2,0,1\n"

// With the defaults, this is the plain lot: two wafers with no conflict, stray or missing result.
pub fn with_lot(
  lot: Str = "wafer\nW2\nW1\n",
  a: Str = "{lot_header}{rows_a}end\n",
  b: Str = "{lot_header}{rows_b}end\n",
  scene: fn(),
) {
  with_files([("lot", lot), ("map", lot_map), ("a", a), ("b", b)], scene)
}

pub fn expect_reports_of_plain_lot() {
  expect read_file("out/yield.csv")?.lines() == [
    "wafer,dies,pass,hard_fail,contact,untested,yield,conflicts,missing",
    "W2,4,1,1,1,1,33.33,0,0",
    "W1,4,3,0,0,1,100.00,0,0",
    "all,8,4,1,1,2,66.67,0,0",
  ]
  expect read_file("out/contacts.csv")?.lines() == [
    "wafer,site,results,contact_failures",
    "W2,1,2,1",
    "W2,2,1,0",
    "W1,1,3,1",
    "W1,2,1,0",
    "all,1,5,2",
    "all,2,2,0",
  ]
  expect rows("wafers/W2/map")
    == ["0,0,5,hard_fail,1,1", "1,0,8,contact,1,2", "2,0,1,pass,2,1", "3,0,,untested,,"]
  expect rows("wafers/W1/map")
    == ["0,0,1,pass,1,3", "1,0,1,pass,1,2", "2,0,1,pass,2,1", "3,0,,untested,,"]
  for id in ["W1", "W2"] {
    expect rows("wafers/{id}/summary").has("all,,total,4")
    expect rows("wafers/{id}/conflicts").is_empty() and rows("wafers/{id}/missing").is_empty()
  }

  expect rows("summary") == [
    "all,1,pass,4",
    "all,5,hard_fail,1",
    "all,8,contact,1",
    "all,,untested,2",
    "all,,total,8",
    "1,1,pass,2",
    "1,5,hard_fail,1",
    "1,8,contact,1",
    "1,,total,4",
    "2,1,pass,2",
    "2,,total,2",
  ]
}

test "each of a lot's wafers gets its own reports" with scenarios {
  with_lot(() => {
    expect run_command("--require-end {lot_command}") == CommandResult {}
    expect_reports_of_plain_lot()
    expect read_file("out/strays.csv") == "wafer,touchdown,site,x,y,bin\n"
    expect read_file("out/map.csv") is none
  })
}

test "a listed wafer with no results owes them all" with scenarios {
  with_lot(lot: "wafer\nW2\nW1\nW3\n", () => {
    expect run_command(lot_command)
      == CommandResult { exit_code: 4, stderr: incomplete_lot("3 missing rows") }
    expect rows("yield")[2..] == ["W3,4,0,0,0,4,,0,3", "all,12,4,1,1,6,66.67,0,3"]
    expect rows("contacts")[4..] == ["W3,1,0,0", "W3,2,0,0", "all,1,5,2", "all,2,2,0"]
    expect rows("wafers/W3/missing") == ["no_result,,1,0,0", "no_result,,1,1,0", "no_result,,2,2,0"]
  })
}

test "a result for a wafer that isn't listed is a stray, and is in no other report" with scenarios {
  with_lot(b: "{lot_header}{rows_b}w1,2,4,2,0,5\nend\n", () => {
    expect run_command(lot_command) == CommandResult { exit_code: 1, stderr: one_stray }
    expect rows("strays") == ["w1,4,2,2,0,5"] and read_file("out/wafers/w1/map.csv") is none
    expect_reports_of_plain_lot()
  })
}

test "strays are sorted by their columns, and listed as often as they arrived" with scenarios {
  sorted = [
    "10,9,9,9,9,9",
    "9,2,10,9,9,9",
    "9,10,2,10,9,9",
    "9,10,10,-10,10,9",
    "9,10,10,-2,2,10",
    "9,10,10,-2,10,2",
    "9,10,10,-2,10,10",
    "9,10,10,-2,10,10",
    "W,0,0,0,0,0",
    "_,0,0,0,0,0",
    "a,0,0,0,0,0",
  ]
  with_lot(b: "wafer,touchdown,site,x,y,bin\n{sorted.reversed().join("\n")}\n", () => {
    expect run_command(lot_command).stderr.contains("11 strays")
    expect rows("strays").join(" ") == sorted.join(" ")
  })
}

test "a stray is never a warm-up result" with scenarios {
  with_lot(b: "{lot_header}{rows_b}w1,2,0,2,0,1\n", () => {
    expect run_command("--warm-up 0 {lot_command}")
      == CommandResult { exit_code: 4, stderr: one_stray + incomplete_lot("2 missing rows") }

    expect rows("strays") == ["w1,0,2,2,0,1"]
    for id in ["W1", "W2"] { expect rows("wafers/{id}/missing") == ["no_warm_up,,,,"] }
  })
}

test "a lot's conflicts are added up" with scenarios {
  a = "{lot_header}{rows_a}W2,1,3,0,0,1\nend\n"
  b = "{lot_header}{rows_b}W1,2,2,0,0,6\nend\n"
  with_lot(a: a, b: b, () => {
    expect run_command(lot_command) == CommandResult {
      exit_code: 1,
      stderr: "touchdown-merge: 2 conflicts, listed in wafers/*/conflicts.csv\n",
    }

    expect rows("wafers/W2/conflicts") == ["0,0,contradiction,1,pass,1,3,5,hard_fail,1,1"]
    expect rows("wafers/W1/conflicts") == ["0,0,outside_footprint,6,hard_fail,2,2,1,pass,1,3"]
    expect rows("yield")
      == ["W2,4,1,1,1,1,33.33,1,0", "W1,4,3,0,0,1,100.00,1,0", "all,8,4,1,1,2,66.67,2,0"]
  })
}

test "an unfinished stream is in every wafer's missing.csv" with scenarios {
  with_lot(b: lot_header + rows_b, () => {
    expect run_command("--require-end {lot_command}")
      == CommandResult { exit_code: 4, stderr: incomplete_lot("2 missing rows") }
    expect rows("yield")
      == ["W2,4,1,1,1,1,33.33,0,1", "W1,4,3,0,0,1,100.00,0,1", "all,8,4,1,1,2,66.67,0,2"]
    for id in ["W1", "W2"] { expect rows("wafers/{id}/missing") == ["unfinished,b,,,"] }
  })
}

test "the rows of other wafers and strays don't break a tie" with scenarios {
  // Without them, bin 6 is on an earlier line than bin 5.
  a = "{lot_header}W2,1,1,0,0,1\nW9,1,1,0,0,1\nW1,1,1,0,0,6\n"
  with_lot(a: a, b: "{lot_header}W1,1,1,1,0,1\nW1,1,1,0,0,5\n", () => {
    expect run_command(lot_command).exit_code == 4
    expect rows("wafers/W1/map")[0] == "0,0,6,hard_fail,1,1"
  })
}

test "a lot's messages give the warm-up, conflicts, strays and missing rows, in that order"
    with scenarios {
  a = "{lot_header}W1,1,1,0,0,8\nW1,1,2,0,0,1\nW1,1,3,0,0,5\nW3,1,2,0,0,1\nend\n"
  with_files([("lot", "wafer\nW1\nW2\n"), ("map", one_die_map), ("a", a)], () => {
    expect run_command("--contact 8 --require-end --warm-up 1 --lot lot --out out map a")
      == CommandResult {
        exit_code: 4,
        stderr: left_out("1 warm-up result")
          + "touchdown-merge: 1 conflict, listed in wafers/*/conflicts.csv\n"
          + one_stray
          + incomplete_lot("1 missing row"),
      }

    expect rows("yield").last() == "all,2,0,1,0,1,0.00,1,1"
  })
}

test "a damaged lot exits with 2 and saves nothing" with scenarios {
  columns = "wafer,site,touchdown,x,y,bin"
  rule = "has to be 1 to 32 ASCII letters, digits, - or _, other than all and end"

  // The lot's list is read first, so its damage is reported in place of the stream's.
  (lot, message) = each(
    ("wafer\nW2\nW1\n", "b: line 1: the header has to be {columns}, in any order"),
    ("wafer\nW2\n../W1\n", "lot: line 3: wafer: {rule}"),
    ("wafer\nW2\nW1\nW2\n", "lot: line 4: wafer W2 is listed twice"),
  )
  with_lot(lot: lot, b: "{header}2,1,2,0,1\nend\n", () => {
    expect_refusal(lot_command, 2, message)
    expect_refusal("--lot other {command}", 2, "other: no such file or folder")
  })
}

test "whatever fails, all of a lot's reports are saved or none is" with scenarios {
  set_time_limit(120s)
  with_lot(() => check_all_or_nothing(lot_command))
}
