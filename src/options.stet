// The command line. The comments on `Options` and its fields are the text of --help.
import cli
import ./csv_rows { EndRow }
import ./input { BinPlan }
import ./results { BinNumber, Touchdown }

// Merges the results that several probe sites stream for one wafer into one final bin for each die.
// A bin that is neither --pass nor --contact is a hard fail.
// Each site owes a result for each die that it covers. missing.csv lists what didn't arrive.
// A stream may finish with a line that is exactly `end`.
// A stream may carry several sites, but needs a single writer, since one `end` finishes them all.
// Exits with 0 if there are no conflicts, 1 if there are, 2 for bad input, and 3 if it can't save.
// If missing.csv has a row, the merge is incomplete, and it exits with 4 in place of 0 or 1.
// With --lot, it merges a whole lot on the one map, and each stream also has a wafer column.
// Each wafer's reports go in wafers/ID/, and the lot gets summary.csv, yield.csv and contacts.csv.
// A result for a wafer that isn't listed goes in strays.csv, and gives exit 1 as a conflict does.
// With --warm-up, a die with only warm-up results is untested, and their sites still owe a result.
// contacts.csv doesn't count them. They can still be conflicts, and no retest replaces a hard fail.
// --warm-up needs touchdowns that restart on each wafer.
// A wafer that has a tested die but no warm-up result gets a no_warm_up row in missing.csv.
pub data Options {
  map: cli.File,                // CSV with the columns x,y,site
  streams: Streams,             // CSV files or pipes with the columns site,touchdown,x,y,bin
  out: cli.File,                // a new folder for map.csv, summary.csv, conflicts.csv, missing.csv
  contact: Bins,                // a bin that means a contact failure
  pass: List<BinNumber> = [1],  // a bin that means a good die, by default 1
  require_end: Bool,            // list a stream as unfinished if it stops before its `end` line
  lot: cli.File?,               // CSV with the one column wafer, which lists a lot's wafers
  warm_up: Touchdown?,          // leave out the results of touchdowns 0 to N, on every wafer
} where not pass.any(bin => contact.has(bin)), "a bin can't be both --pass and --contact"

type Streams = List<cli.File> where it.size > 0
type Bins = List<BinNumber> where it.size > 0

Options is cli.Cli {
  map as "MAP",
  streams as "STREAM",
  out as "-o --out FOLDER",
  contact as "--contact BIN",
  pass as "--pass BIN",
  lot as "--lot FILE",
  warm_up as "--warm-up N"
}

pub fn Options.stream_paths(self) -> List<Path> { @streams.map(stream => stream.path()) }
pub fn Options.stream_names(self) -> List<Text> { @streams.map(stream => copy stream.text()) }
pub fn Options.plan(self) -> BinPlan { BinPlan { pass: @pass, contact: @contact } }

pub fn Options.end_row(self) -> EndRow {
  if @require_end { :required } else { :optional }
}
