// A plan of bins, results, a wafer and a lot for the tests to share.
import ./input { BinPlan }
import ./lot { Lot, WaferResult }
import ./results { Bin, BinNumber, Position, Result, Site, Touchdown, WaferId }
import ./wafer { Wafer }

// In the tests, bins 1 and 2 pass, 8 and 9 are contact failures, and the rest are hard fails.
pub const plan = BinPlan { pass: [1, 2], contact: [8, 9] }

// Spells out that plan apart from `BinPlan.bin`, which it's used to check.
pub fn bin(number: BinNumber) -> Bin {
  match number {
    1 | 2 => Bin { number, kind: :pass }
    8 | 9 => Bin { number, kind: :contact }
    else => Bin { number, kind: :hard_fail }
  }
}

// The tests' dies are all in the row where y is 0.
pub fn at(x: Int) -> Position { Position { x, y: 0 } }

pub fn result(
  site: Site,
  touchdown: Touchdown,
  x: Int,
  number: BinNumber,
  line: Int = 2,
) -> Result {
  Result { site, touchdown, line, position: at(x), bin: bin(number) }
}

// Site 1 covers dies 0 and 1, site 2 covers dies 1 and 2, and no site covers die 3.
pub fn wafer_after(reported: [Result], warm_up: Touchdown? = none) -> Wafer {
  footprints: List<(Position, List<Site>)> = [
    (at(0), [1]),
    (at(1), [1, 2]),
    (at(2), [2]),
    (at(3), []),
  ]
  var wafer = Wafer.new(Map.of_pairs(footprints), warm_up)
  for each in reported { wafer.apply(each) }
  wafer
}

// The lot's wafers are W2 and W1, in that order.
pub fn lot_after(reported: [(WaferId, Result)]) -> Lot {
  var lot = Lot.new(["W2", "W1"], wafer_after([]))
  for (id, each) in reported { lot.apply(WaferResult { wafer: id, result: each }) }
  lot
}
