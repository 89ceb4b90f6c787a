// The inputs that are generated for the two models, and the helpers that both use.
import server/scenarios { write_file }
import ./harness { left_out }

// The generated rows use only a few values, so that they often meet on one die or one touchdown.
// Sites 10 and 2 are in a different order as numbers than as text.
pub table FewSites | number: Int {
  ten              | 10
  two              | 2
  three            | 3
}

// Some dies share a row or a column, and some are each other's mirror image.
pub table FewDies | x: Int | y: Int {
  east            | 2      | -1
  north           | -1     | 2
  corner          | -1     | -1
  center          | 0      | 2
}

pub type FewTouchdowns = Int where 0 <= it <= 3
pub type FewStreams = Int where 1 <= it <= 3

pub table SentBin | number: Int | kind: Str {
  good            | 1           | "pass"
  slow            | 2           | "pass"
  leaky           | 5           | "hard_fail"
  dead            | 12          | "hard_fail"
  open            | 8           | "contact"
  shorted         | 9           | "contact"
}

pub const bin_options = "--pass 1 --pass 2 --contact 8 --contact 9"

// A row of the wafer map.
pub data Cover { die: FewDies, site: FewSites? }

// A row of a stream. Any stream may carry any site's results.
pub data Sent {
  stream: FewStreams,
  site: FewSites,
  touchdown: FewTouchdowns,
  die: FewDies,
  bin: SentBin,
}

pub fn FewDies.cells(self) -> Text { "{@x},{@y}" }
pub fn Sent.cells(self) -> Text { "{@bin.number},{@bin.kind},{@site.number},{@touchdown}" }
pub fn Sent.is_covered(self, map: [Cover]) -> Bool { map.has(Cover { die: @die, site: @site }) }

pub fn Sent.is_warm_up(self, warm_up: FewTouchdowns?) -> Bool { @touchdown <= (warm_up else -1) }

pub fn warm_up_option(warm_up: FewTouchdowns?) -> Text {
  warm_up.map(last => "--warm-up {last}") else ""
}

pub fn write_map(map: [Cover]) {
  lines = map.map(row => "{row.die.cells()},{row.site.map(site => "{site.number}") else ""}\n")
  write_file("map", "x,y,site\n" + lines.join(""))
}

pub fn number_in(cell: Str) -> Int { cell.to_int() else panic("the cell has a number") }

// Returns the count of warm-up results that standard error gives, or 0 if it says nothing of them.
pub fn left_out_in(stderr: Str) -> Int {
  line = stderr.lines().first_where(each => each.contains("warm-up")) else return 0
  count = number_in(line.words().list()[1])
  expect count > 0 and "{line}\n" == left_out(count.with_noun("warm-up result", "warm-up results"))
  count
}
