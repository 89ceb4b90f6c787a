// What the user has to be told about the reports that were saved.
pub data Outcome {
  conflict_count: Int = 0,
  missing_count: Int = 0,
  stray_count: Int = 0,
  left_out_count: Int = 0,
}
