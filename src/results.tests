import ./samples { result }

// Returns the bin that's picked from two results, which mustn't depend on which arrives first.
fn picked_bin(a: Result, b: Result) -> Int {
  expect pick(a, b) == pick(b, a)
  pick(a, b).bin.number
}

fn after_retest(first: BinNumber, retest: BinNumber) -> Int {
  picked_bin(result(2, 1, 0, first), result(1, 2, 0, retest))
}

test "a die's first result is its bin" {
  first = result(1, 1, 0, each(1, 5, 8))
  expect pick(none, first) == first
}

test "any later retest replaces a contact failure" {
  retest = each(1, 5, 9)
  expect after_retest(8, retest) == retest
}

test "no later retest replaces a hard fail" { expect after_retest(5, each(1, 4, 6, 8)) == 5 }

test "only a hard fail replaces a pass" {
  expect after_retest(2, 5) == 5
  expect after_retest(2, each(1, 8)) == 2
}

test "within one touchdown, the lower site's hard fail is kept" {
  expect picked_bin(result(1, 3, 0, 6), result(2, 3, 0, 5)) == 6
}

test "a site that retests without lifting the probe is taken in the order of its lines" {
  expect picked_bin(result(1, 3, 0, 6, line: 2), result(1, 3, 0, 5, line: 3)) == 6
  expect picked_bin(result(1, 3, 0, 9, line: 2), result(1, 3, 0, 8, line: 3)) == 8
}
