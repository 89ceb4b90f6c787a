// Reads the wafer map, the list of a lot's wafers and the sites' streams, which are all CSV.
import csv
import format
import io
import ./csv_rows { EndRow, each_row, each_row_until_end }
import ./lot { WaferResult }
import ./results { Bin, BinNumber, Position, Result, Site, Touchdown, WaferId }
import ./source { BadInput, Source, open }
import ./wafer { Wafer }

// What the bin numbers mean. A bin that's in neither list is a hard fail.
pub data BinPlan { pass: List<BinNumber>, contact: List<BinNumber> }

pub fn BinPlan.bin(self, number: BinNumber) -> Bin {
  claim result.number == number

  // These two leave a bin to pass only if the engineer said that it does.
  claim (result.kind is :contact) == @contact.has(number)
  claim (result.kind is :hard_fail) == not (@pass.has(number) or @contact.has(number))

  if @contact.has(number) { return Bin { number, kind: :contact } }
  Bin { number, kind: if @pass.has(number) { :pass } else { :hard_fail } }
}

// A die has a row for each site that covers it, or a row with no site.
data MapRow { x: Int, y: Int, site: Site? }
MapRow is csv.Csv

data LotRow { wafer: WaferId }
LotRow is csv.Csv

// `W` is a WaferId in a lot's stream, and NoColumn in one wafer's. Nesting a flattened row in the
// lot's instead would change which of two bad cells a message names.
data StreamRow<W> { wafer: W, site: Site, touchdown: Touchdown, x: Int, y: Int, bin: BinNumber }
pub StreamRow<W: csv.Csv> is csv.Csv

type NoColumn = format.Flat<NoFields>
data NoFields {}

// Returns the untested wafer that a map describes.
pub fn read_map(path: Path, warm_up: Touchdown?) -> Wafer fails BadInput {
  claim if succeeds { result.arrived.size == 0 and result.warm_up == warm_up }
  claim if succeeds { io.Reader.next never failed }

  var footprints = Map<Position, List<Site>>()
  each_row<MapRow, BadInput>(open(path), (row, _) => {
    edit sites = footprints.get_or_insert(Position { x: row.x, y: row.y }, [])
    if row.site is some(site) { sites.push_unique(site) }
  })

  Wafer.new(footprints, warm_up)
}

// Returns a lot's wafers, in the order in which they're listed.
pub fn read_lot(path: Path) -> List<WaferId> fails BadInput {
  claim if succeeds { not result.is_empty() and result.all_distinct(id => id) }
  claim if succeeds { io.Reader.next never failed }

  var ids = Set<WaferId>()
  each_row<LotRow, BadInput>(open(path), (row, line) => {
    if ids.has(row.wafer) {
      fail BadInput { message: "{path.text()}: line {line}: wafer {row.wafer} is listed twice" }
    }

    ids.add(row.wafer)
  })

  if ids.is_empty() {
    fail BadInput { message: "{path.text()}: it lists no wafers" }
  }

  ids.keys()
}

// What a stream's rows become: a Result for one wafer, or a WaferResult for a whole lot.
pub trait Arrival: Copy + Owned {
  type Row: csv.Csv + Owned
  of_row(row: Self.Row, plan: BinPlan, line: Int, edit counter: RowCounter) -> Self
}

pub Result is Arrival {
  fn of_row(
    row: StreamRow<NoColumn>,
    plan: BinPlan,
    line: Int,
    edit _counter: RowCounter,
  ) -> Result {
    row.result(plan, line)
  }
}

pub WaferResult is Arrival {
  fn of_row(
    row: StreamRow<WaferId>,
    plan: BinPlan,
    line: Int,
    edit counter: RowCounter,
  ) -> WaferResult {
    own_line = line - counter.add(row.wafer)
    WaferResult { wafer: row.wafer, result: row.result(plan, own_line) }
  }
}

fn StreamRow.result(self, plan: BinPlan, line: Int) -> Result {
  position = Position { x: @x, y: @y }
  Result { site: @site, touchdown: @touchdown, line, position, bin: plan.bin(@bin) }
}

// Passes each of a stream's results to `handle` as soon as its line has arrived. Returns false if
// the stream is unfinished.
pub fn read_stream<A: Arrival, E>(
  source: Source,
  plan: BinPlan,
  end_row: EndRow,
  handle: fn(take A) fails E,
) -> Bool fails E | BadInput {
  // A stream is unfinished exactly if its `end` is required, and no whole one was found.
  claim if succeeds {
    result == (end_row is not :required or csv_rows.is_end returned true)
  }

  var counter = RowCounter {}
  each_row_until_end<A.Row, E>(source, end_row, (row, line) => {
    handle(A.of_row(row, plan, line, edit counter))
  })
}

// Counts a stream's rows by wafer. Lines break ties, so a result's line has to leave out the other
// wafers' rows, or they could decide which bin its die keeps.
type RowCounter {
  total: Int = 0,
  by_wafer: Map<WaferId, Int> = Map(),
  added: ProofOnly<List<WaferId>> = proof_only([]),
}
  claim @total == @added.size
  claim every wafer: WaferId { (@by_wafer.get(wafer) else 0) == @added.count_of(wafer) }

// Counts a row, and returns how many of those before it were for other wafers.
fn RowCounter.add(edit self, wafer: WaferId) -> Int {
  claim @added == old @added + [wafer]
  claim result == (old @added).count(earlier => earlier != wafer)

  @added = proof_only(@added + [wafer])
  @total += 1
  edit own = @by_wafer.get_or_insert(wafer, 0)
  own += 1
  @total - own
}
