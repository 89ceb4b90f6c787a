// The CSV files on a whole lot. No cell needs quoting, since a wafer's ID has no commas or quotes.
import ./lot { WaferResult }
import ./results { Result }

spec fn stray_cells(stray: WaferResult) -> ([u8], Int, Int, Int, Int, Int) {
  Result { touchdown, site, position, bin, .. } = stray.result
  (stray.wafer.bytes, touchdown, site, position.x, position.y, bin.number)
}

// Returns the strays in the order of strays.csv's columns.
fn sorted_strays(strays: [WaferResult]) -> List<WaferResult> {
  claim is_permutation(result, strays)
  claim result.sorted((a, b) => stray_cells(a) < stray_cells(b))

  strays.sorted_by(stray => {
    Result { touchdown, site, position, bin, .. } = stray.result
    (stray.wafer.bytes, touchdown, site, position.x, position.y, bin.number)
  })
}

spec fn stray_row(stray: WaferResult) -> [u8] {
  Result { touchdown, site, position, bin, .. } = stray.result
  "{stray.wafer},{touchdown},{site},{position.x},{position.y},{bin.number}\n".bytes
}

pub fn strays_csv(strays: [WaferResult]) -> Text {
  claim result.bytes
    == "wafer,touchdown,site,x,y,bin\n".bytes + sorted_strays(strays).flat_map(stray_row)

  var text = "wafer,touchdown,site,x,y,bin\n"
  for stray in sorted_strays(strays) {
    Result { touchdown, site, position, bin, .. } = stray.result
    text.add("{stray.wafer},{touchdown},{site},{position.x},{position.y},{bin.number}\n")
  }

  text
}
