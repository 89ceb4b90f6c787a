// The four CSV files that a merge writes. Only a stream's name can need quoting, since every other
// cell is a number or a fixed word.
import csv
import ./conflicts { Conflict }
import ./missing { Missing, Owed }
import ./results { Bin, Position, Result, Site }
import ./wafer {
  Group, Wafer, arrival_order_keeps_bins, arrival_order_keeps_map, arrival_order_keeps_sites,
  arrival_order_keeps_totals, differ_only_in_arrival,
}

spec fn map_row(position: Position, kept: Result?) -> [u8] {
  "{position.x},{position.y},".bytes
    + (if kept is some(it) { cells(it) } else { ",untested,,".bytes })
    + "\n".bytes
}

// Has a row for each die, in the order of the input map.
pub fn map_csv(wafer: Wafer) -> Text {
  claim result.bytes
    == "x,y,bin,kind,site,touchdown\n".bytes
      + wafer.dies.entry_list().flat_map(entry => map_row(entry.key, entry.value.kept))

  var text = "x,y,bin,kind,site,touchdown\n"
  for position, die in wafer.dies {
    final = if die.kept is some(kept) { result_cells(kept) } else { ",untested,," }
    text.add("{position.x},{position.y},{final}\n")
  }

  text
}

// A summary's text, where `total` says how many dies are in each group.
pub spec fn summary_rows(bins: [Bin], sites: [Site], dies: Int, total: fn(Group) -> Int) -> [u8] {
  "site,bin,kind,dies\n".bytes
    + overall_rows(bins, dies, total)
    + sites.flat_map(site => site_rows(site, bins, total))
}

spec fn overall_rows(bins: [Bin], dies: Int, total: fn(Group) -> Int) -> [u8] {
  bins.flat_map(bin => bin_row(bin, total(:bin(bin))))
    + "all,,untested,{total(:untested)}\n".bytes
    + "all,,total,{dies}\n".bytes
}

spec fn bin_row(bin: Bin, total: Int) -> [u8] { "all,{bin.number},{bin.kind.name},{total}\n".bytes }

spec fn site_rows(site: Site, bins: [Bin], total: fn(Group) -> Int) -> [u8] {
  bins.flat_map(bin => site_bin_row(site, bin, total(:site_bin(site, bin))))
    + "{site},,total,{total(:site(site))}\n".bytes
}

spec fn site_bin_row(site: Site, bin: Bin, total: Int) -> [u8] {
  if total > 0 { "{site},{bin.number},{bin.kind.name},{total}\n".bytes } else { [] }
}

pub fn summary_csv(wafer: Wafer) -> Text {
  // Each number is counted from the same dies that map.csv shows.
  claim result.bytes
    == summary_rows(wafer.bins(), wafer.sites(), wafer.dies.size, group => wafer.total(group))

  summary_text(wafer.bins(), wafer.sites(), wafer.dies.size, group => wafer.count(group))
}

// Has the counts for all the dies, and then for each site on the map. A site with no dies still has
// its total, so that a missing stream stands out.
pub fn summary_text(bins: [Bin], sites: [Site], dies: Int, count: fn(Group) -> Int) -> Text {
  claim result.bytes == summary_rows(bins, sites, dies, count)

  var text = "site,bin,kind,dies\n" + overall_counts(bins, dies, count)
  for site in sites { text.add(site_counts(site, bins, count)) }
  text
}

fn overall_counts(bins: [Bin], dies: Int, count: fn(Group) -> Int) -> Text {
  claim result.bytes == overall_rows(bins, dies, count)

  var text = ""
  for bin in bins {
    text.add("all,{bin.number},{bin.kind.name},{count(:bin(bin))}\n")
  }

  text.add("all,,untested,{count(:untested)}\n")
  text.add("all,,total,{dies}\n")
  text
}

fn site_counts(site: Site, bins: [Bin], count: fn(Group) -> Int) -> Text {
  claim result.bytes == site_rows(site, bins, count)

  var text = ""
  for bin in bins {
    dies = count(:site_bin(site, bin))
    if dies > 0 { text.add("{site},{bin.number},{bin.kind.name},{dies}\n") }
  }

  text.add("{site},,total,{count(:site(site))}\n")
  text
}

spec fn conflict_row(conflict: Conflict) -> [u8] {
  position = conflict.set_aside.position
  "{position.x},{position.y},{conflict.reason.name},".bytes
    + cells(conflict.set_aside)
    + ",".bytes
    + (if conflict.kept is some(it) { cells(it) } else { ",,,".bytes })
    + "\n".bytes
}

pub fn conflicts_csv(found: [Conflict]) -> Text {
  claim result.bytes
    == "x,y,reason,bin,kind,site,touchdown,kept_bin,kept_kind,kept_site,kept_touchdown\n".bytes
      + found.flat_map(conflict_row)

  var text = "x,y,reason,bin,kind,site,touchdown,kept_bin,kept_kind,kept_site,kept_touchdown\n"
  for conflict in found {
    Conflict { reason, set_aside, kept } = conflict
    position = set_aside.position
    final = if kept is some(winner) { result_cells(winner) } else { ",,," }
    text.add("{position.x},{position.y},{reason.name},{result_cells(set_aside)},{final}\n")
  }

  text
}

spec fn owed_row(owed: Owed) -> [u8] {
  "no_result,,{owed.site},{owed.position.x},{owed.position.y}\n".bytes
}

spec fn unfinished_row(name: Text) -> [u8] {
  "unfinished,".bytes + csv.format_cell(name, false, ',') + ",,,\n".bytes
}

pub fn missing_csv(lacking: Missing) -> Text {
  claim result.bytes
    == "reason,stream,site,x,y\n".bytes
      + lacking.unfinished.flat_map(unfinished_row)
      + (if lacking.lacks_warm_up { "no_warm_up,,,,\n".bytes } else { [] })
      + lacking.owed.flat_map(owed_row)

  var text = "reason,stream,site,x,y\n"
  for name in lacking.unfinished {
    csv.add_exact_row(edit text, ["unfinished", name, "", "", ""], ',', :lf)
  }

  if lacking.lacks_warm_up { text.add("no_warm_up,,,,\n") }
  for each in lacking.owed {
    text.add("no_result,,{each.site},{each.position.x},{each.position.y}\n")
  }

  text
}

// The claims' own copy of `result_cells`.
spec fn cells(each: Result) -> [u8] {
  "{each.bin.number},{each.bin.kind.name},{each.site},{each.touchdown}".bytes
}

fn result_cells(result: Result) -> Text {
  "{result.bin.number},{result.bin.kind.name},{result.site},{result.touchdown}"
}

// The same results give the same files, whichever site is faster.
pub proof fn arrival_order_keeps_map_csv(a: Wafer, b: Wafer) {
  require differ_only_in_arrival(a, b)
  claim map_csv(a) == map_csv(b)

  arrival_order_keeps_map(a, b)
  flat_map_same(
    a.dies.entry_list(),
    entry => map_row(entry.key, entry.value.kept),
    b.dies.entry_list(),
    entry => map_row(entry.key, entry.value.kept),
  )
}

pub proof fn arrival_order_keeps_summary_csv(a: Wafer, b: Wafer) {
  require differ_only_in_arrival(a, b)

  // This leaves out no summary, since `summary_csv` makes those calls itself.
  claim if a.sites() returns _ and b.sites() returns _ { summary_csv(a) == summary_csv(b) } by {
    arrival_order_keeps_totals(a, b)
    arrival_order_keeps_bins(a, b)
    arrival_order_keeps_sites(a, b)
    same_totals_same_rows(
      a.bins(),
      a.sites(),
      a.dies.size,
      group => a.total(group),
      group => b.total(group),
    )
  }
}

pub proof fn arrival_order_keeps_conflicts_csv(a: Wafer, b: Wafer) {
  require differ_only_in_arrival(a, b)
  claim conflicts_csv(conflicts.list(a)) == conflicts_csv(conflicts.list(b))

  conflicts.arrival_order_keeps_list(a, b)
}

pub proof fn same_totals_same_rows(
  bins: [Bin],
  sites: [Site],
  dies: Int,
  a: fn(Group) -> Int,
  b: fn(Group) -> Int,
) {
  require every group: Group { a(group) == b(group) }
  claim summary_rows(bins, sites, dies, a) == summary_rows(bins, sites, dies, b)

  flat_map_same(bins, bin => bin_row(bin, a(:bin(bin))), bins, bin => bin_row(bin, b(:bin(bin))))
  prove overall_rows(bins, dies, a) == overall_rows(bins, dies, b)
  prove every site in sites { site_rows(site, bins, a) == site_rows(site, bins, b) } by {
    flat_map_same(
      bins,
      bin => site_bin_row(site, bin, a(:site_bin(site, bin))),
      bins,
      bin => site_bin_row(site, bin, b(:site_bin(site, bin))),
    )
  }

  flat_map_same(sites, site => site_rows(site, bins, a), sites, site => site_rows(site, bins, b))
}
