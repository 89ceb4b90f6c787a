// The CSV files on a whole lot. No cell needs quoting, since a wafer's ID has no commas or quotes.
import maps
import ./lot { Lot, WaferResult }
import ./report
import ./results { Result }

// Has the form of a wafer's summary, with each count added over all the wafers.
pub fn summary_csv(lot: Lot) -> Text {
  claim result.bytes == report.summary_rows(
    lot.bins(),
    lot.untested.sites(),
    maps.sum(lot.wafers, wafer => wafer.dies.size),
    group => lot.total(group),
  )

  report.summary_text(lot.bins(), lot.untested.sites(), lot.die_count(), group => lot.count(group))
}

spec fn stray_cells(stray: WaferResult) -> ([u8], Int, Int, Int, Int, Int) {
  Result { touchdown, site, position, bin, .. } = stray.result
  (stray.wafer.bytes, touchdown, site, position.x, position.y, bin.number)
}

// Returns the strays in the order of strays.csv's columns.
fn sorted_strays(strays: [WaferResult]) -> List<WaferResult> {
  claim is_permutation(result, strays)
  claim result.sorted((a, b) => stray_cells(a) < stray_cells(b))

  strays.sorted_by(stray => {
    Result { touchdown, site, position, bin, .. } = stray.result
    (stray.wafer.bytes, touchdown, site, position.x, position.y, bin.number)
  })
}

spec fn stray_row(stray: WaferResult) -> [u8] {
  Result { touchdown, site, position, bin, .. } = stray.result
  "{stray.wafer},{touchdown},{site},{position.x},{position.y},{bin.number}\n".bytes
}

pub fn strays_csv(strays: [WaferResult]) -> Text {
  claim result.bytes
    == "wafer,touchdown,site,x,y,bin\n".bytes + sorted_strays(strays).flat_map(stray_row)

  var text = "wafer,touchdown,site,x,y,bin\n"
  for stray in sorted_strays(strays) {
    Result { touchdown, site, position, bin, .. } = stray.result
    text.add("{stray.wafer},{touchdown},{site},{position.x},{position.y},{bin.number}\n")
  }

  text
}
