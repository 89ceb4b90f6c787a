// The numbers of rows in conflicts.csv and missing.csv, which both yield.csv and the exit code go
// by.
import ./conflicts
import ./missing
import ./wafer { Wafer }

// For one wafer, or added over a lot's.
pub data RowCounts { conflicts: Size = 0, missing: Size = 0 }

// Whether these are a wafer's own counts. It adds up the missing rows apart from
// `Missing.row_count`, so that a slip there can't change it too.
pub spec fn RowCounts.is_for(self, wafer: Wafer, unfinished: [Text]) -> Bool {
  @conflicts == conflicts.list(wafer).size
    and @missing
      == unfinished.size + (if wafer.lacks_warm_up() { 1 } else { 0 }) + missing.owed(wafer).size
}
