// Results for the tests to share.
import ./results { Bin, BinNumber, Position, Result, Site, Touchdown }

// In the tests, bins 1 and 2 pass, 8 and 9 are contact failures, and the rest are hard fails.
pub fn bin(number: BinNumber) -> Bin {
  match number {
    1 | 2 => Bin { number, kind: :pass }
    8 | 9 => Bin { number, kind: :contact }
    else => Bin { number, kind: :hard_fail }
  }
}

// The tests' dies are all in the row where y is 0.
pub fn at(x: Int) -> Position { Position { x, y: 0 } }

pub fn result(
  site: Site,
  touchdown: Touchdown,
  x: Int,
  number: BinNumber,
  line: Int = 2,
) -> Result {
  Result { site, touchdown, line, position: at(x), bin: bin(number) }
}
