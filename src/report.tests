import ./samples { result, wafer_after }

fn merged() -> Wafer {
  wafer_after([
    result(1, 1, 0, 8),
    result(2, 1, 1, 12),
    result(1, 2, 0, 2),
    result(1, 3, 1, 1),
    result(2, 4, 9, 1),
  ])
}

test "the map has one row for each die" {
  expect map_csv(merged()).lines() == [
    "x,y,bin,kind,site,touchdown",
    "0,0,2,pass,1,2",
    "1,0,12,hard_fail,2,1",
    "2,0,,untested,,",
    "3,0,,untested,,",
  ]
}

test "the summary has its bins in order, and leaves out one that a retest emptied" {
  expect summary_csv(merged()).lines() == [
    "site,bin,kind,dies",
    "all,2,pass,1",
    "all,12,hard_fail,1",
    "all,,untested,2",
    "all,,total,4",
    "1,2,pass,1",
    "1,,total,1",
    "2,12,hard_fail,1",
    "2,,total,1",
  ]
}

test "a site that sent nothing is still in the summary" {
  expect summary_csv(wafer_after([]))
    == "site,bin,kind,dies\nall,,untested,4\nall,,total,4\n1,,total,0\n2,,total,0\n"
}

test "missing.csv has a row for each thing that a wafer lacks" {
  lacking = Missing.of_wafer(wafer_after([result(1, 2, 1, 1)], warm_up: 1), ["b"])
  expect lacking.row_count() == 5
  expect missing_csv(lacking).lines() == [
    "reason,stream,site,x,y",
    "unfinished,b,,,",
    "no_warm_up,,,,",
    "no_result,,1,0,0",
    "no_result,,2,1,0",
    "no_result,,2,2,0",
  ]
}

test "a conflict names both sites and both touchdowns" {
  expect conflicts_csv(conflicts.list(merged())).lines() == [
    "x,y,reason,bin,kind,site,touchdown,kept_bin,kept_kind,kept_site,kept_touchdown",
    "1,0,contradiction,1,pass,1,3,12,hard_fail,2,1",
    "9,0,not_on_map,1,pass,2,4,,,,",
  ]
}
