// The command: reads a wafer map, merges the sites' streams into it for one wafer or for each of a
// lot's, and saves the reports.
import cli
import error
import file_trees
import io
import sockets
import system
import tasks
import ./conflicts
import ./contacts { SiteContacts }
import ./input { Arrival, BadInput, BinPlan, EndRow, Scope }
import ./lot { Lot }
import ./lot_report
import ./merge
import ./missing
import ./report
import ./results { BinNumber, Touchdown, WaferId }
import ./tally { Tally }
import ./wafer { Wafer }

// Merges the results that several probe sites stream for one wafer into one final bin for each die.
// A bin that is neither --pass nor --contact is a hard fail.
// Each site owes a result for each die that it covers. missing.csv lists what didn't arrive.
// A stream may finish with a line that is exactly `end`.
// A stream may carry several sites, but needs a single writer, since one `end` finishes them all.
// Exits with 0 if there are no conflicts, 1 if there are, 2 for bad input, and 3 if it can't save.
// If missing.csv has a row, the merge is incomplete, and it exits with 4 in place of 0 or 1.
// With --lot, it merges a whole lot on the one map, and each stream also has a wafer column.
// Each wafer's reports go in wafers/ID/, and the lot gets summary.csv, yield.csv and contacts.csv.
// A result for a wafer that isn't listed goes in strays.csv, and gives exit 1 as a conflict does.
// With --warm-up, a die with only warm-up results is untested, and their sites still owe a result.
// contacts.csv doesn't count them. They can still be conflicts, and no retest replaces a hard fail.
// --warm-up needs touchdowns that restart on each wafer.
// A wafer that has a tested die but no warm-up result gets a no_warm_up row in missing.csv.
data Options {
  map: cli.File,                // CSV with the columns x,y,site
  streams: Streams,             // CSV files or pipes with the columns site,touchdown,x,y,bin
  out: cli.File,                // a new folder for map.csv, summary.csv, conflicts.csv, missing.csv
  contact: Bins,                // a bin that means a contact failure
  pass: List<BinNumber> = [1],  // a bin that means a good die, by default 1
  require_end: Bool,            // list a stream as unfinished if it stops before its `end` line
  lot: cli.File?,               // CSV with the one column wafer, which lists a lot's wafers
  warm_up: Touchdown?,          // leave out the results of touchdowns 0 to N, on every wafer
} where not pass.any(bin => contact.has(bin)), "a bin can't be both --pass and --contact"

type Streams = List<cli.File> where it.size > 0
type Bins = List<BinNumber> where it.size > 0

Options is cli.Cli {
  map as "MAP",
  streams as "STREAM",
  out as "-o --out FOLDER",
  contact as "--contact BIN",
  pass as "--pass BIN",
  lot as "--lot FILE",
  warm_up as "--warm-up N"
}

// Two readers of one pipe would each get a part of its lines.
fn check_distinct(streams: [cli.File]) fails BadInput {
  // A probe card may have thousands of sites, so the disk is asked about each stream only once.
  claim io.stat.calls.size <= streams.size
  claim never uses files except [io.stat]

  var seen = Set<(Int, Int)>()
  for stream in streams {
    found = io.stat(stream.path()) catch e { fail BadInput { message: e.unquoted() } }
    stat = found else continue  // A missing stream is reported when it's opened.
    identity = (stat.device, stat.inode)
    if seen.has(identity) {
      fail BadInput { message: "{stream.text()}: this stream was given twice" }
    }

    seen.add(identity)
  }
}

// What the user has to be told about the reports that were saved.
data Outcome {
  conflict_count: Int = 0,
  missing_count: Int = 0,
  stray_count: Int = 0,
  left_out_count: Int = 0,
}

// The folder appears with all its files or not at all.
fn merge_and_save(options: Options) -> Outcome {
  // No report is written after a read has failed, since what it missed could be a hard fail.
  claim before file_trees.TreeWriter.add_file {
    merge.run returned _ and io.Reader.next never failed
  }

  claim if succeeds { report.map_csv returned _ }
  claim if succeeds and result.missing_count <= 0 {
    every report.map_csv(mapped) returned _ { is_complete(mapped) }
  }

  claim if succeeds {
    every report.map_csv(mapped) returned _ { mapped.warm_up == options.warm_up }
  }

  check_distinct(options.streams)
  var wafer = input.read_map(options.map.path(), options.warm_up), outcome = Outcome {}
  ids = options.lot.map(file => input.read_lot(file.path()))

  // A pipe can't be read again, so the folder is claimed before the streams are touched.
  tree_options = system.TreeOptions {
    max_total_bytes: system.no_limit,
    max_entries: system.no_limit,
    mode: 0o666,
  }

  file_trees.save_tree_with(options.out.path(), tree_options, tree => {
    if ids is some(listed) {
      var lot = Lot.new(listed, wafer)
      unfinished = merge_streams(options, :whole_lot, new => {
        lot.apply(new.wafer else panic("a lot's results name their wafers"), new.result)
      })

      outcome = save_lot(edit tree, lot, unfinished)
    } else {
      unfinished = merge_streams(options, :one_wafer, new => wafer.apply(new.result))
      outcome = save_wafer(edit tree, "", wafer, unfinished)
    }
  })

  outcome
}

// Calls `apply` with every result, and returns the names of the streams that are unfinished.
fn merge_streams(options: Options, scope: Scope, apply: fn(Arrival)) -> List<Text> {
  claim if succeeds and result.is_empty() {
    every input.read_stream(_, _, asked, _, _) returned is_finished {
      is_finished and (asked is :required) == options.require_end
    }
  }

  plan = BinPlan { pass: options.pass, contact: options.contact }
  end_row: EndRow = if options.require_end { :required } else { :optional }
  finished = merge.run(options.streams.map(stream => stream.path()), plan, end_row, scope, apply)
  missing.unfinished(options.streams.map(stream => copy stream.text()), finished)
}

spec fn owes_nothing(wafer: Wafer) -> Bool {
  every position, die in wafer.dies {
    every site in die.sites { not wafer.is_owed(site, position) }
  }
}

spec fn is_complete(wafer: Wafer) -> Bool { owes_nothing(wafer) and not wafer.was_tested_cold() }

// Whether these are the numbers of rows in a wafer's conflicts.csv and missing.csv.
spec fn counts_rows(
  conflict_count: Int,
  missing_count: Int,
  wafer: Wafer,
  unfinished: [Text],
) -> Bool {
  conflict_count == conflicts.list(wafer).size
    and missing_count
      == unfinished.size + (if wafer.was_tested_cold() { 1 } else { 0 }) + missing.owed(wafer).size
}

// Adds a wafer's four reports, with `prefix` before each name.
fn save_wafer(
  edit tree: file_trees.TreeWriter,
  prefix: Str,
  wafer: Wafer,
  unfinished: [Text],
) -> Outcome {
  claim if succeeds {
    report.map_csv returned _ and result.missing_count >= unfinished.size
  }

  claim if succeeds and result.missing_count == 0 { is_complete(wafer) }
  claim if succeeds {
    counts_rows(result.conflict_count, result.missing_count, wafer, unfinished)
  }

  claim every report.map_csv(mapped) returned _ { identical(mapped, wafer) }

  found = conflicts.list(wafer)
  lacks_warm_up = missing.lacks_warm_up(wafer)
  owed = missing.owed(wafer)
  tree.add_file("{prefix}map.csv", add => add(report.map_csv(wafer)))
  tree.add_file("{prefix}summary.csv", add => add(report.summary_csv(wafer)))
  tree.add_file("{prefix}conflicts.csv", add => add(report.conflicts_csv(found)))

  // A stream's name keeps the bytes that it was given in, even if they aren't UTF-8.
  tree.add_file("{prefix}missing.csv", add => {
    add(system.raw_name_bytes(report.missing_csv(unfinished, lacks_warm_up, owed)))
  })

  Outcome {
    conflict_count: found.size,
    missing_count: unfinished.size + (if lacks_warm_up { 1 } else { 0 }) + owed.size,
    left_out_count: wafer.left_out_count(),
  }
}

// Adds each wafer's reports, and those on the whole lot.
fn save_lot(edit tree: file_trees.TreeWriter, lot: Lot, unfinished: [Text]) -> Outcome {
  claim if succeeds {
    report.map_csv returned _ and result.missing_count >= unfinished.size
  }

  claim if succeeds and result.missing_count == 0 {
    every report.map_csv(wafer) returned _ { is_complete(wafer) }
  }

  claim every report.map_csv(wafer) returned _ { wafer.warm_up == lot.untested.warm_up }

  // No listed wafer is left out of that.
  claim if succeeds and result.missing_count == 0 {
    every _, wafer in lot.wafers { is_complete(wafer) }
  }

  // The lot's reports have each wafer's own counts, under its ID and in the lot's order.
  claim before lot_report.yield_csv(given) {
    given.keys() == lot.wafers.keys() and every id, tally in given {
      tally.counts_dies_of(lot.wafers[id])
        and counts_rows(tally.conflicts, tally.missing, lot.wafers[id], unfinished)
    }
  }

  claim before lot_report.contacts_csv(given, _) {
    given.keys() == lot.wafers.keys() and every id, each in given { each.is_for(lot.wafers[id]) }
  }

  var tallies = Map<WaferId, Tally>(), counted = Map<WaferId, SiteContacts>(), left_out_count = 0
  for id, wafer in lot.wafers {
    invariant tallies.keys() + _rest.keys() == lot.wafers.keys()
      and counted.keys() == tallies.keys()
    invariant every other, each in counted {
      lot.wafers.has(other) and each.is_for(lot.wafers[other])
    }

    invariant every other, tally in tallies {
      lot.wafers.has(other)
        and tally.counts_dies_of(lot.wafers[other])
        and counts_rows(tally.conflicts, tally.missing, lot.wafers[other], unfinished)
    }

    invariant every report.map_csv(mapped) returned _ { mapped.warm_up == lot.untested.warm_up }
    invariant every each, _ in tallies { not _rest.has(each) }
    invariant tallies.values().sum(each => each.missing) >= 0
    invariant _rest.size() == lot.wafers.size
      or (report.map_csv returned _
        and tallies.values().sum(each => each.missing) >= unfinished.size)
    invariant if tallies.values().sum(each => each.missing) == 0 {
      (every report.map_csv(mapped) returned _ { is_complete(mapped) })
        and every other, each in lot.wafers { _rest.has(other) or is_complete(each) }
    }

    saved = save_wafer(edit tree, "wafers/{id}/", wafer, unfinished)
    tallies[id] = Tally.of_wafer(wafer, saved.conflict_count, saved.missing_count)
    counted[id] = contacts.count(wafer)
    left_out_count += saved.left_out_count
  }

  tree.add_file("summary.csv", add => add(lot_report.summary_csv(lot)))
  tree.add_file("yield.csv", add => add(lot_report.yield_csv(tallies)))
  tree.add_file("contacts.csv", add => add(lot_report.contacts_csv(counted, lot.untested.sites())))
  tree.add_file("strays.csv", add => add(lot_report.strays_csv(lot.strays)))

  all = Tally.sum(tallies.values())
  Outcome {
    conflict_count: all.conflicts,
    missing_count: all.missing,
    stray_count: lot.strays.size,
    left_out_count,
  }
}

fn complain(exit_code: u8, message: Str) -> u8 {
  io.report(exit_code, "touchdown-merge: {system.unquoted_line(message)}")
}

fn run(options: Options) -> u8 {
  // Every map that's saved has the warm-up that was asked for.
  claim if result != 2 and result != 3 {
    every report.map_csv(wafer) returned _ { wafer.warm_up == options.warm_up }
  }

  // Exit code 0 or 1 means that a map was made, in which every site reported on each of its dies.
  claim if result <= 1 { report.map_csv returned _ }
  claim if result <= 1 {
    every report.map_csv(wafer) returned _ { owes_nothing(wafer) }
  }

  // With --warm-up, it means that every wafer with a tested die had a warm-up result.
  claim if result <= 1 {
    every report.map_csv(wafer) returned _ { not wafer.was_tested_cold() }
  }

  // It also means that no stream was unfinished.
  claim if result <= 1 {
    every input.read_stream(_, _, end_row, _, _) returned is_finished {
      is_finished and (end_row is :required) == options.require_end
    }
  }

  outcome = merge_and_save(options) catch e {
    if tasks.is_canceled() { return complain(3, "interrupted") }
    return match e {
      BadInput(bad) => complain(2, bad.message)
      error.Error(failure) => complain(3, "can't save: {failure.detail()}")
    }
  }

  Outcome { conflict_count, missing_count, stray_count, left_out_count } = outcome
  if left_out_count > 0 {
    _ = complain(0, "{left_out_count.with_noun("warm-up result", "warm-up results")} left out")
  }

  is_lot = options.lot is not none
  var exit_code: u8 = 0
  if conflict_count > 0 {
    counted = conflict_count.with_noun("conflict", "conflicts")
    place = if is_lot { "wafers/*/conflicts.csv" } else { "conflicts.csv" }
    exit_code = complain(1, "{counted}, listed in {place}")
  }

  if stray_count > 0 {
    exit_code = complain(1, "{stray_count.with_noun("stray", "strays")}, listed in strays.csv")
  }

  if missing_count > 0 and is_lot {
    counted = missing_count.with_noun("missing row", "missing rows")
    exit_code =
      complain(4, "the merge is incomplete, with {counted}, counted by wafer in yield.csv")
  } else if missing_count > 0 {
    exit_code = complain(4, "the merge is incomplete, and missing.csv lists what it lacks")
  }

  exit_code
}

fn main() -> u8 {
  options = cli.read<Options>("touchdown-merge", reject_repeats: true) catch e {
    return cli.report(e)
  }

  // A signal cancels the merge, which then removes its unfinished folder.
  (exit_code, received) = sockets.until_signal([:int, :term, :hup], 5s, () => run(options))
  if received is some(signal) { Signals.exit_with_signal(signal) }
  exit_code
}
