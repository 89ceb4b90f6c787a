test "a missing row gives exit 4, whatever else there is" {
  rows = RowCounts { conflicts: each(0, 1), missing: 1 }
  expect Outcome { rows, stray_count: each(0, 1), left_out_count: each(0, 1) }.exit_code() == 4
}

test "otherwise a conflict or a stray gives exit 1, and the warm-up makes no difference" {
  left_out_count = each(0, 1)
  expect Outcome { rows: RowCounts { conflicts: 1 }, left_out_count }.exit_code() == 1
  expect Outcome { stray_count: 1, left_out_count }.exit_code() == 1
  expect Outcome { left_out_count }.exit_code() == 0
}
