// The command: reads a wafer map, merges the sites' streams into it for one wafer or for each of a
// lot's, and saves the reports.
import cli
import error
import sockets
import system
import tasks
import ./job
import ./options { Options }
import ./save
import ./source { BadInput }

// Writes a line to standard error.
fn say(message: Str) { Log.line("touchdown-merge: {system.unquoted_line(message)}") }

fn complain(exit_code: u8, message: Str) -> u8 {
  say(message)
  exit_code
}

fn run(options: Options) -> u8 {
  // Every map that's saved has the warm-up that was asked for.
  claim if result != 2 and result != 3 { save.saved_wafers_have(options.warm_up) }

  // Exit code 0 or 1 means that a map was made, in which every site reported on each of its dies.
  // With --warm-up, it means that every wafer with a tested die had a warm-up result.
  claim if result <= 1 {
    save.has_saved_a_wafer() and save.saved_wafers_are_complete()
  }

  // It also means that no stream was unfinished.
  claim if result <= 1 { job.streams_are_finished(options) }

  outcome = job.merge_and_save(options) catch e {
    if tasks.is_canceled() { return complain(3, "interrupted") }
    return match e {
      BadInput(bad) => complain(2, bad.message)
      error.Error(failure) => complain(3, "can't save: {failure.detail()}")
    }
  }

  for message in outcome.messages(is_lot: options.lot is not none) { say(message) }
  outcome.exit_code()
}

pub fn main() -> u8 {
  options = cli.read<Options>("touchdown-merge", reject_repeats: true) catch e {
    return cli.report(e)
  }

  // A signal cancels the merge, which then removes its unfinished folder.
  (exit_code, received) = sockets.until_signal([:int, :term, :hup], 5s, () => run(options))
  if received is some(signal) { Signals.exit_with_signal(signal) }
  exit_code
}
