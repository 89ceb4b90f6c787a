// Reads all the sites' streams at once, and hands their results to one owner.
import tasks
import server/mailbox
import ./input { BinPlan }
import ./results { Result }

shared port Arrivals = mailbox.Mailbox<Result, ()>

// Calls `apply` with each result in the order of arrival, one at a time, and returns when every
// stream has ended. Each stream has a task of its own, so a silent site holds up no other. If one
// can't be read, the rest are canceled and this fails.
pub fn run(streams: [Path], plan: BinPlan, apply: fn(Result)) {
  with Arrivals = mailbox.new() {
    _ = tasks.all(
      () => mailbox.serve(Arrivals, arrived => apply(arrived)),
      () => {
        tasks.each_index(streams.size, index => forward(streams[index], plan))
        Arrivals.close()
      },
    )
  }
}

fn forward(stream: Path, plan: BinPlan) {
  input.read_stream(stream, plan, arrived => mailbox.call(Arrivals, arrived))
}
