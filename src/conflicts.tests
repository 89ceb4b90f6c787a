import ./samples { result, wafer_after }

test "results that agree, and contact failures, aren't conflicts" {
  history = [result(1, 1, 1, 8), result(1, 2, 1, 1), result(2, 3, 1, 1), result(2, 4, 1, 9)]
  expect list(wafer_after(history)).is_empty()
}

test "a result that disagrees with a hard fail is listed beside it" {
  failed = result(1, 2, 1, 5)
  other = each(result(2, 1, 1, 1), result(2, 3, 1, 1), result(2, 3, 1, 6))
  expect list(wafer_after(each([failed, other], [other, failed])))
    == [Conflict { reason: :contradiction, set_aside: other, kept: failed }]
}

test "two different passing bins contradict each other" {
  first = result(1, 1, 1, 2)
  second = result(2, 2, 1, 1)
  expect list(wafer_after([second, first]))
    == [Conflict { reason: :contradiction, set_aside: second, kept: first }]
}

test "a misplaced result is listed even if it agrees or is a contact failure, by touchdown" {
  good = result(1, 4, 0, 1)
  agreeing = result(2, 1, 0, 1)
  uncovered = result(1, 2, 3, 8)
  off_map = result(1, 3, 4, 5)
  expect list(wafer_after([off_map, agreeing, good, uncovered])) == [
    Conflict { reason: :outside_footprint, set_aside: agreeing, kept: good },
    Conflict { reason: :outside_footprint, set_aside: uncovered, kept: none },
    Conflict { reason: :not_on_map, set_aside: off_map, kept: none },
  ]
}

test "a warm-up pass that disagrees with its die's final bin is listed" {
  early = result(1, 2, 1, 1)
  retest = result(2, 3, 1, each(2, 5, 8))
  expect list(wafer_after(each([early, retest], [retest, early]), warm_up: 2))
    == [Conflict { reason: :contradiction, set_aside: early, kept: retest }]
}

test "warm-up results aren't conflicts if they agree, failed contact or have no bin to contradict" {
  expect list(wafer_after([result(1, 1, 0, each(1, 8)), result(1, 3, 0, 1)], warm_up: 2)).is_empty()
  expect list(wafer_after([result(1, 1, 0, 1), result(1, 2, 0, 5)], warm_up: 2)).is_empty()
}

test "a misplaced result is listed even in the warm-up" {
  uncovered = result(2, 1, 0, 8)
  off_map = result(1, 2, 4, 1)
  expect list(wafer_after([off_map, uncovered], warm_up: 2)) == [
    Conflict { reason: :outside_footprint, set_aside: uncovered, kept: none },
    Conflict { reason: :not_on_map, set_aside: off_map, kept: none },
  ]
}
