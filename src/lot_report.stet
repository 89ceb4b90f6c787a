// The CSV files on a whole lot. No cell needs quoting, since a wafer's ID has no commas or quotes.
import maps
import ./contacts { SiteContacts, failures_from, results_from }
import ./lot { Lot, WaferResult }
import ./report
import ./results { Result, Site, WaferId }
import ./tally { Tally }
import ./wafer { Wafer }

// Has the form of a wafer's summary, with each count added over all the wafers.
pub fn summary_csv(lot: Lot) -> Text {
  claim result.bytes == report.summary_rows(
    lot.bins(),
    lot.untested.sites(),
    maps.sum(lot.wafers, wafer => wafer.dies.size),
    group => lot.total(group),
  )

  report.summary_text(lot.bins(), lot.untested.sites(), lot.die_count(), group => lot.count(group))
}

spec fn yield_row(label: Str, tally: Tally) -> [u8] {
  "{label},{tally.dies},{tally.pass},{tally.hard_fail},{tally.contact},{tally.untested},".bytes
    + percent_cell(tally.yield_hundredths())
    + ",{tally.conflicts},{tally.missing}\n".bytes
}

spec fn percent_cell(hundredths: Int?) -> [u8] {
  if hundredths is some(it) { "{it / 100}.{it % 100 / 10}{it % 10}".bytes } else { [] }
}

// Has a row for each wafer, and then one that adds them up.
pub fn yield_csv(tallies: Map<WaferId, Tally>) -> Text {
  claim result.bytes
    == "wafer,dies,pass,hard_fail,contact,untested,yield,conflicts,missing\n".bytes
      + tallies.entry_list().flat_map(entry => yield_row(entry.key, entry.value))
      + yield_row("all", Tally.sum(tallies.values()))

  var text = "wafer,dies,pass,hard_fail,contact,untested,yield,conflicts,missing\n"
  for id, tally in tallies { text.add(yield_line(id, tally)) }
  text + yield_line("all", Tally.sum(tallies.values()))
}

fn yield_line(label: Str, tally: Tally) -> Text {
  claim result.bytes == yield_row(label, tally)

  Tally { dies, pass, hard_fail, contact, untested, conflicts, missing } = tally
  kinds = "{pass},{hard_fail},{contact},{untested}"
  "{label},{dies},{kinds},{yield_cell(tally)},{conflicts},{missing}\n"
}

fn yield_cell(tally: Tally) -> Text {
  hundredths = tally.yield_hundredths() else return ""
  "{hundredths / 100}.{hundredths % 100 / 10}{hundredths % 10}"
}

// The rows that count each site's results over some wafers.
spec fn contact_rows(label: Str, wafers: [Wafer], sites: [Site]) -> [u8] {
  sites.flat_map(site => {
    results = wafers.sum(wafer => results_from(wafer, site))
    failures = wafers.sum(wafer => failures_from(wafer, site))
    "{label},{site},{results},{failures}\n".bytes
  })
}

// Has a row for every site on the map, for each wafer and then for all of them.
pub fn contacts_csv(lot: Lot) -> Text {
  claim result.bytes
    == "wafer,site,results,contact_failures\n".bytes
      + lot.wafers.entry_list()
        .flat_map(entry => contact_rows(entry.key, [entry.value], lot.untested.sites()))
      + contact_rows("all", lot.wafers.values(), lot.untested.sites())

  sites = lot.untested.sites()
  var text = "wafer,site,results,contact_failures\n", all = List<SiteContacts>()
  for id, wafer in lot.wafers {
    counted = contacts.count(wafer)
    text.add(contact_lines(id, [counted], sites))
    all.push(counted)
  }

  text + contact_lines("all", all, sites)
}

fn contact_lines(label: Str, wafers: [SiteContacts], sites: [Site]) -> Text {
  var text = ""
  for site in sites {
    results = wafers.sum(counted => counted.of(site).results)
    failures = wafers.sum(counted => counted.of(site).failures)
    text.add("{label},{site},{results},{failures}\n")
  }

  text
}

spec fn stray_cells(stray: WaferResult) -> ([u8], Int, Int, Int, Int, Int) {
  Result { touchdown, site, position, bin, .. } = stray.result
  (stray.wafer.bytes, touchdown, site, position.x, position.y, bin.number)
}

// Returns the strays in the order of strays.csv's columns.
fn sorted_strays(strays: [WaferResult]) -> List<WaferResult> {
  claim is_permutation(result, strays)
  claim result.sorted((a, b) => stray_cells(a) < stray_cells(b))

  strays.sorted_by(stray => {
    Result { touchdown, site, position, bin, .. } = stray.result
    (stray.wafer.bytes, touchdown, site, position.x, position.y, bin.number)
  })
}

spec fn stray_row(stray: WaferResult) -> [u8] {
  Result { touchdown, site, position, bin, .. } = stray.result
  "{stray.wafer},{touchdown},{site},{position.x},{position.y},{bin.number}\n".bytes
}

pub fn strays_csv(strays: [WaferResult]) -> Text {
  claim result.bytes
    == "wafer,touchdown,site,x,y,bin\n".bytes + sorted_strays(strays).flat_map(stray_row)

  var text = "wafer,touchdown,site,x,y,bin\n"
  for stray in sorted_strays(strays) {
    Result { touchdown, site, position, bin, .. } = stray.result
    text.add("{stray.wafer},{touchdown},{site},{position.x},{position.y},{bin.number}\n")
  }

  text
}
