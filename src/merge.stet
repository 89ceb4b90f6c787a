// Reads all the sites' streams at once, and hands their results to one owner.
import io
import tasks
import server/mailbox { Mailbox }
import ./csv_rows { EndRow }
import ./input { Arrival, BinPlan }
import ./lot { WaferResult }
import ./results { Result }
import ./source { Source, open }

// A mailbox's port can't be generic, so there's one for each kind of arrival.
shared port Results = Mailbox<Result, ()>
shared port WaferResults = Mailbox<WaferResult, ()>

pub fn one_wafer(streams: [Path], plan: BinPlan, end_row: EndRow, apply: fn(Result)) -> List<Bool> {
  with Results = mailbox.new() { run(Results, streams, plan, end_row, apply) }
}

pub fn whole_lot(
  streams: [Path],
  plan: BinPlan,
  end_row: EndRow,
  apply: fn(WaferResult),
) -> List<Bool> {
  with WaferResults = mailbox.new() { run(WaferResults, streams, plan, end_row, apply) }
}

// Calls `apply` with each result in the order of arrival, one at a time, and returns when every
// stream has ended. Each stream has a task of its own, so a silent site holds up no other. If one
// can't be read, the rest are canceled and this fails. The result says of each stream whether it's
// finished.
fn run<A: Arrival>(
  inbox: port Mailbox<A, ()>,
  streams: [Path],
  plan: BinPlan,
  end_row: EndRow,
  apply: fn(A),
) -> List<Bool> {
  claim if succeeds { io.Reader.next never failed }

  // An unfinished stream isn't passed off as finished.
  claim if succeeds {
    every input.read_stream(_, _, asked, _) returned is_finished {
      asked == end_row and (is_finished or result.has(false))
    }
  }

  // If any stream is refused, nothing has been taken from the others.
  claim before open { io.Reader.next never called }

  sources = streams.map(stream => open(stream))
  (_, finished) = tasks.all(
    () => mailbox.serve(inbox, arrived => apply(arrived)),
    () => {
      answers = tasks.map(sources, source => forward(inbox, source, plan, end_row))
      inbox.close()
      answers
    },
  )

  finished
}

fn forward<A: Arrival>(
  inbox: port Mailbox<A, ()>,
  source: Source,
  plan: BinPlan,
  end_row: EndRow,
) -> Bool {
  claim open never called

  is_finished =
    input.read_stream(source, plan, end_row, (arrived: A) => mailbox.call(inbox, arrived))

  // A pipe that stayed open would swallow the rows of its next writer, which are for another merge.
  source.close()
  is_finished
}
