import ./row_counts { RowCounts }

fn yield_of(pass: Int, hard_fail: Int) -> Text {
  dies = pass + hard_fail + 3
  yield_cell(Tally { dies, pass, hard_fail, contact: 0, untested: 3, rows: RowCounts {} })
}

test "a yield has two decimals, with halves rounded up" {
  expect yield_of(1, 31) == "3.13" and yield_of(1, 2) == "33.33" and yield_of(2, 1) == "66.67"
  expect yield_of(0, 5) == "0.00" and yield_of(5, 0) == "100.00" and yield_of(1, 32) == "3.03"
  expect yield_of(1, 19_999) == "0.01" and yield_of(1, 20_000) == "0.00"

  // A float would round this 1.005 down.
  expect yield_of(201, 19_799) == "1.01"
}

expect yield_of(0, 0) == ""
