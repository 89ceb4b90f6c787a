import ./samples { at, bin, result, wafer_after }

test "every die starts untested" {
  wafer = wafer_after([])
  expect wafer.count(:untested) == 4 and wafer.dies.all((_, die) => die.bin() is none)
}

test "a retest by a neighboring site moves the die to that site's and that bin's counts" {
  var wafer = wafer_after([result(1, 1, 0, 1), result(1, 2, 1, 8)])
  expect wafer.count(:bin(bin(8))) == 1 and wafer.count(:site(1)) == 2

  wafer.apply(result(2, 3, 1, 1))
  expect wafer.dies[at(1)].bin() == bin(1) and wafer.count(:untested) == 2
  expect wafer.count(:bin(bin(8))) == 0 and wafer.count(:bin(bin(1))) == 2
  expect wafer.count(:site(1)) == 1 and wafer.count(:site(2)) == 1
  expect wafer.count(:site_bin(1, bin(8))) == 0 and wafer.count(:site_bin(2, bin(1))) == 1
}

test "a result for another site's die, an uncovered die or no die is only set aside" {
  before = wafer_after([result(1, 1, 0, 1)])
  misplaced = result(2, 2, each(0, 3, 4), 5)
  after = wafer_after([result(1, 1, 0, 1), misplaced])
  expect after.dies == before.dies
    and after.counts == before.counts
    and after.misplaced == [misplaced]
}

test "a die with only warm-up results is untested, whatever they are" {
  wafer = wafer_after([result(1, each(0, 2), 0, each(1, 5, 8))], warm_up: 2)
  expect wafer.dies[at(0)].bin() is none and wafer.count(:untested) == 4
}

test "a warm-up pass or contact failure gives way to any later result" {
  early = result(1, 2, 0, each(2, 9))
  retest = result(1, 3, 0, each(1, 5, 8))
  wafer = wafer_after(each([early, retest], [retest, early]), warm_up: 2)
  expect wafer.dies[at(0)].kept == retest and wafer.count(:bin(early.bin)) == 0
}

test "no retest replaces the first warm-up hard fail, in any order of arrival" {
  history = [result(1, 1, 1, 6), result(2, 2, 1, 5), result(2, 3, 1, each(1, 5, 6, 8))]
  order = each([0, 1, 2], [0, 2, 1], [1, 0, 2], [1, 2, 0], [2, 0, 1], [2, 1, 0])
  wafer = wafer_after(order.map(index => history[index]), warm_up: 2)
  expect wafer.dies[at(1)].kept == history[0]
  expect wafer.count(:site_bin(1, bin(6))) == 1 and wafer.count(:site(2)) == 0
}

test "a site that has only a warm-up result on a die hasn't reported on it" {
  wafer = wafer_after([result(1, 2, 1, each(1, 5, 8)), result(2, 3, 1, 1)], warm_up: 2)
  expect wafer.dies[at(1)].silent_sites() == [1]
}
