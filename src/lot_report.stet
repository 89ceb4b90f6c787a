// The CSV files on a whole lot. No cell needs quoting, since a wafer's ID has no commas or quotes.
import ./contacts { SiteContacts }
import ./lot { Lot, WaferResult }
import ./report
import ./results { Result, Site, WaferId }
import ./tally { Tally }

// Has the form of a wafer's summary, with each count added over all the wafers.
pub fn summary_csv(lot: Lot) -> Text {
  claim result.bytes == report.summary_rows(
    lot.bins(),
    lot.untested.sites(),
    lot.wafers.values().sum(wafer => wafer.dies.size),
    group => lot.total(group),
  )

  bins = lot.bins()
  sites = lot.untested.sites()
  dies = lot.die_count()
  proof report.same_totals_same_rows(
    bins,
    sites,
    dies,
    group => lot.count(group),
    group => lot.total(group),
  )
  report.summary_text(bins, sites, dies, group => lot.count(group))
}

spec fn yield_row(label: Str, tally: Tally) -> [u8] {
  "{label},{tally.dies},{tally.pass},{tally.hard_fail},{tally.contact},{tally.untested},".bytes
    + percent_cell(tally.yield_hundredths())
    + ",{tally.rows.conflicts},{tally.rows.missing}\n".bytes
}

spec fn percent_cell(hundredths: Int?) -> [u8] {
  if hundredths is some(it) { "{it / 100}.{it % 100 / 10}{it % 10}".bytes } else { [] }
}

// Has a row for each wafer, and then one that adds them up.
pub fn yield_csv(tallies: Map<WaferId, Tally>) -> Text {
  claim result.bytes
    == "wafer,dies,pass,hard_fail,contact,untested,yield,conflicts,missing\n".bytes
      + tallies.entry_list().flat_map(entry => yield_row(entry.key, entry.value))
      + yield_row("all", Tally.sum(tallies.values()))

  var text = "wafer,dies,pass,hard_fail,contact,untested,yield,conflicts,missing\n"
  for id, tally in tallies { text.add(yield_line(id, tally)) }
  text + yield_line("all", Tally.sum(tallies.values()))
}

fn yield_line(label: Str, tally: Tally) -> Text {
  claim result.bytes == yield_row(label, tally)

  Tally { dies, pass, hard_fail, contact, untested, rows } = tally
  kinds = "{pass},{hard_fail},{contact},{untested}"
  "{label},{dies},{kinds},{yield_cell(tally)},{rows.conflicts},{rows.missing}\n"
}

fn yield_cell(tally: Tally) -> Text {
  hundredths = tally.yield_hundredths() else return ""
  "{hundredths / 100}.{hundredths % 100 / 10}{hundredths % 10}"
}

// The row that adds up a site's counts over some wafers.
spec fn contact_row(label: Str, wafers: [SiteContacts], site: Site) -> [u8] {
  results = wafers.sum(counted => counted.of(site).results)
  failures = wafers.sum(counted => counted.of(site).failures)
  "{label},{site},{results},{failures}\n".bytes
}

spec fn contact_rows(label: Str, wafers: [SiteContacts], sites: [Site]) -> [u8] {
  sites.flat_map(site => contact_row(label, wafers, site))
}

// Has a row for every site, for each wafer and then for all of them.
pub fn contacts_csv(wafers: Map<WaferId, SiteContacts>, sites: [Site]) -> Text {
  claim result.bytes
    == "wafer,site,results,contact_failures\n".bytes
      + wafers.entry_list().flat_map(entry => contact_rows(entry.key, [entry.value], sites))
      + contact_rows("all", wafers.values(), sites)

  var text = "wafer,site,results,contact_failures\n"
  for id, counted in wafers { text.add(contact_lines(id, [counted], sites)) }
  text + contact_lines("all", wafers.values(), sites)
}

fn contact_lines(label: Str, wafers: [SiteContacts], sites: [Site]) -> Text {
  claim result.bytes == contact_rows(label, wafers, sites)

  var text = ""
  for site in sites {
    results = wafers.sum(counted => counted.of(site).results)
    failures = wafers.sum(counted => counted.of(site).failures)
    text.add("{label},{site},{results},{failures}\n")
  }

  text
}

spec fn stray_cells(stray: WaferResult) -> ([u8], Int, Int, Int, Int, Int) {
  Result { touchdown, site, position, bin, .. } = stray.result
  (stray.wafer.bytes, touchdown, site, position.x, position.y, bin.number)
}

// Returns the strays in the order of strays.csv's columns.
fn sorted_strays(strays: [WaferResult]) -> List<WaferResult> {
  claim is_permutation(result, strays)
  claim result.sorted((a, b) => stray_cells(a) < stray_cells(b))

  strays.sorted_by(stray => {
    Result { touchdown, site, position, bin, .. } = stray.result
    (stray.wafer.bytes, touchdown, site, position.x, position.y, bin.number)
  })
}

spec fn stray_row(stray: WaferResult) -> [u8] {
  Result { touchdown, site, position, bin, .. } = stray.result
  "{stray.wafer},{touchdown},{site},{position.x},{position.y},{bin.number}\n".bytes
}

pub fn strays_csv(strays: [WaferResult]) -> Text {
  claim result.bytes
    == "wafer,touchdown,site,x,y,bin\n".bytes + sorted_strays(strays).flat_map(stray_row)

  var text = "wafer,touchdown,site,x,y,bin\n"
  for stray in sorted_strays(strays) {
    Result { touchdown, site, position, bin, .. } = stray.result
    text.add("{stray.wafer},{touchdown},{site},{position.x},{position.y},{bin.number}\n")
  }

  text
}

// The same strays give the same file, whichever site is faster.
pub proof fn arrival_order_keeps_strays_csv(a: [WaferResult], b: [WaferResult]) {
  require is_permutation(a, b)
  claim strays_csv(a) == strays_csv(b)

  x = sorted_strays(a)
  y = sorted_strays(b)
  permutation_sorted(x.map(stray_cells), y.map(stray_cells), (one, other) => one < other)
  flat_map_same(x, stray_row, y, stray_row)
}
