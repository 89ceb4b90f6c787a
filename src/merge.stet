// Reads all the sites' streams at once, and hands their results to one owner.
import io
import tasks
import server/mailbox
import ./csv_rows { EndRow }
import ./input { Arrival, BinPlan, Scope }
import ./source { Source }

shared port Arrivals = mailbox.Mailbox<Arrival, ()>

// Calls `apply` with each result in the order of arrival, one at a time, and returns when every
// stream has ended. Each stream has a task of its own, so a silent site holds up no other. If one
// can't be read, the rest are canceled and this fails. The result says of each stream whether it's
// finished.
pub fn run(
  streams: [Path],
  plan: BinPlan,
  end_row: EndRow,
  scope: Scope,
  apply: fn(Arrival),
) -> List<Bool> {
  claim if succeeds { io.Reader.next never failed }

  // An unfinished stream isn't passed off as finished.
  claim if succeeds {
    every input.read_stream(_, _, asked, _, _) returned is_finished {
      asked == end_row and (is_finished or result.has(false))
    }
  }

  // If any stream is refused, nothing has been taken from the others.
  claim before source.open { io.Reader.next never called }

  sources = streams.map(stream => source.open(stream))
  with Arrivals = mailbox.new() {
    (_, finished) = tasks.all(
      () => mailbox.serve(Arrivals, arrived => apply(arrived)),
      () => {
        answers = tasks.map(sources, source => forward(source, plan, end_row, scope))
        Arrivals.close()
        answers
      },
    )

    finished
  }
}

fn forward(source: Source, plan: BinPlan, end_row: EndRow, scope: Scope) -> Bool {
  is_finished =
    input.read_stream(source, plan, end_row, scope, arrived => mailbox.call(Arrivals, arrived))

  // A pipe that stayed open would swallow the rows of its next writer, which are for another merge.
  source.close()
  is_finished
}
