// The command: reads a wafer map, merges the sites' streams into it for one wafer or for each of a
// lot's, and saves the reports.
import cli
import error
import io
import sockets
import system
import tasks
import ./input { BadInput }
import ./job
import ./options { Options }
import ./outcome { Outcome }
import ./report
import ./save { owes_nothing }

fn complain(exit_code: u8, message: Str) -> u8 {
  io.report(exit_code, "touchdown-merge: {system.unquoted_line(message)}")
}

fn run(options: Options) -> u8 {
  // Every map that's saved has the warm-up that was asked for.
  claim if result != 2 and result != 3 {
    every report.map_csv(wafer) returned _ { wafer.warm_up == options.warm_up }
  }

  // Exit code 0 or 1 means that a map was made, in which every site reported on each of its dies.
  claim if result <= 1 { report.map_csv returned _ }
  claim if result <= 1 {
    every report.map_csv(wafer) returned _ { owes_nothing(wafer) }
  }

  // With --warm-up, it means that every wafer with a tested die had a warm-up result.
  claim if result <= 1 {
    every report.map_csv(wafer) returned _ { not wafer.lacks_warm_up() }
  }

  // It also means that no stream was unfinished.
  claim if result <= 1 {
    every input.read_stream(_, _, end_row, _, _) returned is_finished {
      is_finished and (end_row is :required) == options.require_end
    }
  }

  outcome = job.merge_and_save(options) catch e {
    if tasks.is_canceled() { return complain(3, "interrupted") }
    return match e {
      BadInput(bad) => complain(2, bad.message)
      error.Error(failure) => complain(3, "can't save: {failure.detail()}")
    }
  }

  Outcome { rows, stray_count, left_out_count } = outcome
  if left_out_count > 0 {
    _ = complain(0, "{left_out_count.with_noun("warm-up result", "warm-up results")} left out")
  }

  is_lot = options.lot is not none
  var exit_code: u8 = 0
  if rows.conflicts > 0 {
    counted = rows.conflicts.with_noun("conflict", "conflicts")
    place = if is_lot { "wafers/*/conflicts.csv" } else { "conflicts.csv" }
    exit_code = complain(1, "{counted}, listed in {place}")
  }

  if stray_count > 0 {
    exit_code = complain(1, "{stray_count.with_noun("stray", "strays")}, listed in strays.csv")
  }

  if rows.missing > 0 and is_lot {
    counted = rows.missing.with_noun("missing row", "missing rows")
    exit_code =
      complain(4, "the merge is incomplete, with {counted}, counted by wafer in yield.csv")
  } else if rows.missing > 0 {
    exit_code = complain(4, "the merge is incomplete, and missing.csv lists what it lacks")
  }

  exit_code
}

fn main() -> u8 {
  options = cli.read<Options>("touchdown-merge", reject_repeats: true) catch e {
    return cli.report(e)
  }

  // A signal cancels the merge, which then removes its unfinished folder.
  (exit_code, received) = sockets.until_signal([:int, :term, :hup], 5s, () => run(options))
  if received is some(signal) { Signals.exit_with_signal(signal) }
  exit_code
}
