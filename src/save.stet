// Puts a wafer's or a lot's reports in the output folder, each under its own name.
import file_trees
import system
import ./conflicts
import ./contacts
import ./lot { Lot }
import ./lot_report
import ./missing { Missing, is_complete }
import ./report
import ./results { Touchdown, WaferId }
import ./row_counts { RowCounts }
import ./tally { Tally }
import ./wafer { Wafer }

// The claims on the exit code are about the wafers that were saved, but a claim can't name those,
// since they exist only while the job runs. It can ask about calls, though, and every wafer that's
// saved is passed to `report.map_csv`. So these three find the wafers by those calls. The first is
// needed because the others would hold if nothing were saved.
pub spec fn has_saved_a_wafer() -> Bool { report.map_csv returned _ }

pub spec fn saved_wafers_are_complete() -> Bool {
  every report.map_csv(wafer) returned _ { is_complete(wafer) }
}

pub spec fn saved_wafers_have(warm_up: Touchdown?) -> Bool {
  every report.map_csv(wafer) returned _ { wafer.warm_up == warm_up }
}

// Adds a wafer's four reports, with `prefix` before each name.
pub fn save_wafer(
  edit tree: file_trees.TreeWriter,
  prefix: Str,
  wafer: Wafer,
  unfinished: [Text],
) -> RowCounts {
  claim if succeeds { has_saved_a_wafer() and result.missing >= unfinished.size }
  claim if succeeds and result.missing == 0 { is_complete(wafer) }
  claim if succeeds { result.is_for(wafer, unfinished) }

  // It saves no other wafer.
  claim every report.map_csv(mapped) returned _ { identical(mapped, wafer) }

  found = conflicts.list(wafer)
  lacking = Missing.of_wafer(wafer, unfinished)
  tree.add_file("{prefix}map.csv", add => add(report.map_csv(wafer)))
  tree.add_file("{prefix}summary.csv", add => add(report.summary_csv(wafer)))
  tree.add_file("{prefix}conflicts.csv", add => add(report.conflicts_csv(found)))

  // A stream's name keeps the bytes that it was given in, even if they aren't UTF-8.
  tree.add_file(
    "{prefix}missing.csv",
    add => add(system.raw_name_bytes(report.missing_csv(lacking))),
  )

  RowCounts { conflicts: found.size, missing: lacking.row_count() }
}

// Adds each wafer's reports, and those on the whole lot.
pub fn save_lot(edit tree: file_trees.TreeWriter, lot: Lot, unfinished: [Text]) -> RowCounts {
  claim if succeeds { has_saved_a_wafer() and result.missing >= unfinished.size }
  claim saved_wafers_have(lot.untested.warm_up)
  claim if succeeds and result.missing == 0 { saved_wafers_are_complete() }

  // No listed wafer is left out of that.
  claim if succeeds and result.missing == 0 {
    every _, wafer in lot.wafers { is_complete(wafer) }
  }

  // The lot's reports have each wafer's own counts, under its ID and in the lot's order.
  claim before lot_report.yield_csv(given) { are_tallies_of(given, lot, unfinished) }
  claim before lot_report.contacts_csv(given, _) { contacts.are_for(given, lot.wafers) }

  tallies = save_each_wafer(edit tree, lot, unfinished)
  counted = contacts.count_each(lot.wafers)
  tree.add_file("summary.csv", add => add(lot_report.summary_csv(lot)))
  tree.add_file("yield.csv", add => add(lot_report.yield_csv(tallies)))
  tree.add_file("contacts.csv", add => add(lot_report.contacts_csv(counted, lot.untested.sites())))
  tree.add_file("strays.csv", add => add(lot_report.strays_csv(lot.strays)))
  Tally.sum(tallies.values()).rows
}

// Whether a tally has a wafer's own counts. If it counts no missing row, the wafer is complete.
spec fn is_tally_of(tally: Tally, wafer: Wafer, unfinished: [Text]) -> Bool {
  tally.counts_dies_of(wafer)
    and tally.rows.is_for(wafer, unfinished)
    and (tally.rows.missing > 0 or is_complete(wafer))
}

spec fn are_tallies_of(tallies: Map<WaferId, Tally>, lot: Lot, unfinished: [Text]) -> Bool {
  tallies.keys() == lot.wafers.keys()
    and every id, tally in tallies { is_tally_of(tally, lot.wafers[id], unfinished) }
}

// Adds each wafer's reports in a folder of its own, and returns the rows of yield.csv.
fn save_each_wafer(
  edit tree: file_trees.TreeWriter,
  lot: Lot,
  unfinished: [Text],
) -> Map<WaferId, Tally> {
  claim if succeeds {
    has_saved_a_wafer() and are_tallies_of(result, lot, unfinished)
  }

  // It saves only the lot's wafers.
  claim every report.map_csv(mapped) returned _ {
    any _, wafer in lot.wafers { identical(mapped, wafer) }
  }

  var tallies = Map<WaferId, Tally>()
  for id, wafer in lot.wafers {
    invariant tallies.keys() + _rest.keys() == lot.wafers.keys()
    invariant every done, tally in tallies {
      lot.wafers.has(done)
        and not _rest.has(done)
        and is_tally_of(tally, lot.wafers[done], unfinished)
    }

    rows = save_wafer(edit tree, "wafers/{id}/", wafer, unfinished)
    tallies[id] = Tally.of_wafer(wafer, rows)
  }

  tallies
}
