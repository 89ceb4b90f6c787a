// Puts a wafer's or a lot's reports in the output folder, each under its own name.
import file_trees
import system
import ./conflicts
import ./contacts { SiteContacts }
import ./lot { Lot }
import ./lot_report
import ./missing { Missing }
import ./report
import ./results { WaferId }
import ./row_counts { RowCounts }
import ./tally { Tally }
import ./wafer { Wafer }

pub spec fn owes_nothing(wafer: Wafer) -> Bool {
  every position, die in wafer.dies {
    every site in die.sites { not wafer.is_owed(site, position) }
  }
}

pub spec fn is_complete(wafer: Wafer) -> Bool { owes_nothing(wafer) and not wafer.lacks_warm_up() }

// Adds a wafer's four reports, with `prefix` before each name.
pub fn save_wafer(
  edit tree: file_trees.TreeWriter,
  prefix: Str,
  wafer: Wafer,
  unfinished: [Text],
) -> RowCounts {
  claim if succeeds {
    report.map_csv returned _ and result.missing >= unfinished.size
  }

  claim if succeeds and result.missing == 0 { is_complete(wafer) }
  claim if succeeds { result.is_for(wafer, unfinished) }

  claim every report.map_csv(mapped) returned _ { identical(mapped, wafer) }

  found = conflicts.list(wafer)
  lacking = Missing.of_wafer(wafer, unfinished)
  tree.add_file("{prefix}map.csv", add => add(report.map_csv(wafer)))
  tree.add_file("{prefix}summary.csv", add => add(report.summary_csv(wafer)))
  tree.add_file("{prefix}conflicts.csv", add => add(report.conflicts_csv(found)))

  // A stream's name keeps the bytes that it was given in, even if they aren't UTF-8.
  tree.add_file(
    "{prefix}missing.csv",
    add => add(system.raw_name_bytes(report.missing_csv(lacking))),
  )

  RowCounts { conflicts: found.size, missing: lacking.row_count() }
}

// Adds each wafer's reports, and those on the whole lot.
pub fn save_lot(edit tree: file_trees.TreeWriter, lot: Lot, unfinished: [Text]) -> RowCounts {
  claim if succeeds {
    report.map_csv returned _ and result.missing >= unfinished.size
  }

  claim if succeeds and result.missing == 0 {
    every report.map_csv(wafer) returned _ { is_complete(wafer) }
  }

  claim every report.map_csv(wafer) returned _ { wafer.warm_up == lot.untested.warm_up }

  // No listed wafer is left out of that.
  claim if succeeds and result.missing == 0 {
    every _, wafer in lot.wafers { is_complete(wafer) }
  }

  // The lot's reports have each wafer's own counts, under its ID and in the lot's order.
  claim before lot_report.yield_csv(given) {
    given.keys() == lot.wafers.keys() and every id, tally in given {
      tally.counts_dies_of(lot.wafers[id]) and tally.rows.is_for(lot.wafers[id], unfinished)
    }
  }

  claim before lot_report.contacts_csv(given, _) {
    given.keys() == lot.wafers.keys() and every id, each in given { each.is_for(lot.wafers[id]) }
  }

  var tallies = Map<WaferId, Tally>(), counted = Map<WaferId, SiteContacts>()
  for id, wafer in lot.wafers {
    invariant tallies.keys() + _rest.keys() == lot.wafers.keys()
      and counted.keys() == tallies.keys()
    invariant every other, each in counted {
      lot.wafers.has(other) and each.is_for(lot.wafers[other])
    }

    invariant every other, tally in tallies {
      lot.wafers.has(other)
        and tally.counts_dies_of(lot.wafers[other])
        and tally.rows.is_for(lot.wafers[other], unfinished)
    }

    invariant every report.map_csv(mapped) returned _ { mapped.warm_up == lot.untested.warm_up }
    invariant every each, _ in tallies { not _rest.has(each) }
    invariant tallies.values().sum(each => each.rows.missing) >= 0
    invariant _rest.size() == lot.wafers.size
      or (report.map_csv returned _
        and tallies.values().sum(each => each.rows.missing) >= unfinished.size)
    invariant if tallies.values().sum(each => each.rows.missing) == 0 {
      (every report.map_csv(mapped) returned _ { is_complete(mapped) })
        and every other, each in lot.wafers { _rest.has(other) or is_complete(each) }
    }

    rows = save_wafer(edit tree, "wafers/{id}/", wafer, unfinished)
    tallies[id] = Tally.of_wafer(wafer, rows)
    counted[id] = contacts.count(wafer)
  }

  tree.add_file("summary.csv", add => add(lot_report.summary_csv(lot)))
  tree.add_file("yield.csv", add => add(lot_report.yield_csv(tallies)))
  tree.add_file("contacts.csv", add => add(lot_report.contacts_csv(counted, lot.untested.sites())))
  tree.add_file("strays.csv", add => add(lot_report.strays_csv(lot.strays)))

  Tally.sum(tallies.values()).rows
}
