import ./samples { result, wafer_after }

test "the kinds count final bins, whichever bin of the kind it is" {
  wafer = wafer_after([
    result(1, 1, 0, 8),
    result(1, 2, 0, 2),
    result(1, 1, 1, 1),
    result(2, 1, 2, 9),
    result(2, 2, 0, 5),
  ])
  rows = RowCounts { conflicts: 7, missing: 9 }
  expect Tally.of_wafer(wafer, rows)
    == Tally { dies: 4, pass: 2, hard_fail: 0, contact: 1, untested: 1, rows }
}
