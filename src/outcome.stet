// What the user is told once the reports are saved: the messages and the exit code.
import ./row_counts { RowCounts }

// A run's totals.
pub data Outcome {
  rows: RowCounts = RowCounts {},
  stray_count: Int = 0,
  left_out_count: Int = 0,  // of warm-up results
}

pub fn Outcome.exit_code(self) -> u8 {
  if @rows.missing > 0 { return 4 }
  if @rows.conflicts > 0 or @stray_count > 0 { 1 } else { 0 }
}

// Returns a line for each total that isn't zero.
pub fn Outcome.messages(self, is_lot: Bool) -> List<Text> {
  var lines = List<Text>()
  if @left_out_count > 0 {
    lines.push("{@left_out_count.with_noun("warm-up result", "warm-up results")} left out")
  }

  if @rows.conflicts > 0 {
    place = if is_lot { "wafers/*/conflicts.csv" } else { "conflicts.csv" }
    lines.push("{@rows.conflicts.with_noun("conflict", "conflicts")}, listed in {place}")
  }

  if @stray_count > 0 {
    lines.push("{@stray_count.with_noun("stray", "strays")}, listed in strays.csv")
  }

  if @rows.missing > 0 and is_lot {
    counted = @rows.missing.with_noun("missing row", "missing rows")
    lines.push("the merge is incomplete, with {counted}, counted by wafer in yield.csv")
  } else if @rows.missing > 0 {
    lines.push("the merge is incomplete, and missing.csv lists what it lacks")
  }

  lines
}
