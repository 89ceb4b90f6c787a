import ./row_counts { RowCounts }

// What the user has to be told about the reports that were saved.
pub data Outcome { rows: RowCounts = RowCounts {}, stray_count: Int = 0, left_out_count: Int = 0 }
