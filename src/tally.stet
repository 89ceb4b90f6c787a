// The counts that compare a lot's wafers with each other.
import maps
import ./results { Kind }
import ./row_counts { RowCounts }
import ./wafer { Wafer }

// A row of yield.csv. The kinds count final bins.
pub data Tally {
  dies: Size,
  pass: Size,
  hard_fail: Size,
  contact: Size,
  untested: Size,
  rows: RowCounts,
} where pass + untested <= dies

spec fn dies_of_kind(wafer: Wafer, kind: Kind) -> Int {
  maps.count(wafer.dies, die => die.kept is some(kept) and kept.bin.kind == kind)
}

pub spec fn Tally.counts_dies_of(self, wafer: Wafer) -> Bool {
  @dies == wafer.dies.size
    and @pass == dies_of_kind(wafer, :pass)
    and @hard_fail == dies_of_kind(wafer, :hard_fail)
    and @contact == dies_of_kind(wafer, :contact)
    and @untested == wafer.total(:untested)
}

pub fn Tally.of_wafer(wafer: Wafer, rows: RowCounts) -> Tally {
  claim result.counts_dies_of(wafer) and result.rows == rows

  // Each die is counted once.
  claim result.pass + result.hard_fail + result.contact + result.untested == result.dies

  Tally {
    dies: wafer.dies.size,
    pass: count_kind(wafer, :pass),
    hard_fail: count_kind(wafer, :hard_fail),
    contact: count_kind(wafer, :contact),
    untested: wafer.count(:untested),
    rows,
  }
}

fn count_kind(wafer: Wafer, kind: Kind) -> Int {
  Int(maps.count(wafer.dies, die => die.bin()?.kind == kind))
}

pub fn Tally.sum(tallies: [Tally]) -> Tally {
  claim result.dies == tallies.sum(each => each.dies)
    and result.pass == tallies.sum(each => each.pass)
    and result.hard_fail == tallies.sum(each => each.hard_fail)
    and result.contact == tallies.sum(each => each.contact)
    and result.untested == tallies.sum(each => each.untested)
    and result.rows.conflicts == tallies.sum(each => each.rows.conflicts)
    and result.rows.missing == tallies.sum(each => each.rows.missing)

  Tally {
    dies: tallies.sum(each => each.dies),
    pass: tallies.sum(each => each.pass),
    hard_fail: tallies.sum(each => each.hard_fail),
    contact: tallies.sum(each => each.contact),
    untested: tallies.sum(each => each.untested),
    rows: RowCounts {
      conflicts: tallies.sum(each => each.rows.conflicts),
      missing: tallies.sum(each => each.rows.missing),
    },
  }
}

// Returns the passes in hundredths of a percent of the tested dies, or none if none was tested.
pub fn Tally.yield_hundredths(self) -> Int? {
  claim never panics
  claim (result is none) == (@untested == @dies)

  // It's the nearest number, and the higher of two that are equally near.
  claim if result is some(rounded) {
    tested = @dies - @untested
    (2 * rounded - 1) * tested <= 20_000 * @pass < (2 * rounded + 1) * tested
  }

  claim if result is some(rounded) { 0 <= rounded <= 10_000 }

  if @untested == @dies { return none }
  10_000.mul_div(@pass, @dies - @untested, :half_up) else never
}
