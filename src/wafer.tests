import ./samples { at, bin, result, wafer_after }

test "every die starts untested" {
  wafer = wafer_after([])
  expect wafer.count(:untested) == 4 and wafer.dies.all((_, die) => die.bin() is none)
}

test "a retest by a neighboring site moves the die to that site's and that bin's counts" {
  var wafer = wafer_after([result(1, 1, 0, 1), result(1, 2, 1, 8)])
  expect wafer.count(:bin(bin(8))) == 1 and wafer.count(:site(1)) == 2

  wafer.apply(result(2, 3, 1, 1))
  expect wafer.dies[at(1)].bin() == bin(1) and wafer.count(:untested) == 2
  expect wafer.count(:bin(bin(8))) == 0 and wafer.count(:bin(bin(1))) == 2
  expect wafer.count(:site(1)) == 1 and wafer.count(:site(2)) == 1
  expect wafer.count(:site_bin(1, bin(8))) == 0 and wafer.count(:site_bin(2, bin(1))) == 1
}

test "a result for another site's die, an uncovered die or no die is only set aside" {
  before = wafer_after([result(1, 1, 0, 1)])
  misplaced = result(2, 2, each(0, 3, 4), 5)
  after = wafer_after([result(1, 1, 0, 1), misplaced])
  expect after.dies == before.dies
    and after.counts == before.counts
    and after.misplaced == [misplaced]
}
