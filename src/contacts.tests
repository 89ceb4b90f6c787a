import ./samples { result, wafer_after }

test "a site's results count whether or not they're kept, but only on dies that it covers" {
  counted = count(wafer_after([
    result(1, 1, 0, 8),
    result(1, 1, 0, 8),
    result(1, 2, 0, 9),
    result(1, 3, 0, 1),
    result(1, 1, 1, 1),
    result(2, 2, 1, 5),
    result(2, 3, 0, 8),
    result(2, 4, 7, 8),
    result(3, 1, 0, 8),
  ]))
  expect counted.of(1) == Contacts { results: 5, failures: 3 }
  expect counted.of(2) == Contacts { results: 1, failures: 0 }
  expect counted.of(3) == Contacts { results: 0, failures: 0 }
}

test "warm-up results don't count, not even a hard fail that its die keeps" {
  history = [result(1, 1, 0, 8), result(1, 2, 0, 5), result(1, 2, 1, 1), result(1, 3, 0, 8)]
  expect count(wafer_after(history, warm_up: 2)).of(1) == Contacts { results: 1, failures: 1 }
}
