import maps
import sim
import system { FakeDisk }
import ./conflicts
import ./samples { at, bin, plan, result, wafer_after }
import ./source { BadInput }
import ./wafer { Wafer }

// The owner's wafer, kept where `always` can look at it between any two results.
shared port Watched = Watch { apply, snapshot }

type Watch { wafer: Wafer, arrived: List<Result> = [] }

fn Watch.apply(edit self, new: Result) {
  @wafer.apply(new)
  @arrived.push(new)
}

fn Watch.snapshot(self) -> Watch { self }

with Watched = Watch { wafer: wafer_after([]) }, Fs, Disk, FileInfo, FileControl = FakeDisk.new()

// Die 1 is in both footprints, and the two sites race to retest it. Site 3 covers nothing.
const sent = [
  [result(1, 1, 0, 8, 2), result(1, 2, 1, 8, 3), result(1, 4, 0, 1, 4), result(1, 5, 1, 1, 5)],
  [result(2, 1, 2, 9, 2), result(2, 3, 1, 5, 3), result(2, 4, 0, 6, 4), result(2, 5, 2, 8, 5)],
  [result(3, 1, 0, 5, 2), result(3, 2, 3, 1, 3), result(3, 3, 7, 1, 4), result(3, 4, 1, 2, 5)],
]

const streams: List<Path> = ["site1", "site2", "site3"]

fn write_streams() {
  for index, stream in sent {
    rows = stream.map(r => "{r.site},{r.touchdown},{r.position.x},0,{r.bin.number}\n")
    Fs.files["site{index + 1}"] = concat(["site,touchdown,x,y,bin\n", rows.join("")])
  }
}

fn merge_streams() {
  _ = one_wafer(streams, plan, :optional, new => Watched.apply(new))
}

// Each die has one of the bins that its own sites have reported so far, or is untested if there are
// none.
fn has_one_bin_each(watch: Watch) -> Bool {
  watch.wafer.dies.size == 4 and watch.wafer.dies.all((position, die) => {
    reported = watch.arrived.filter(r => r.position == position and die.sites.has(r.site))
    if reported.is_empty() { die.bin() is none } else { reported.any(r => die.bin() == r.bin) }
  })
}

fn totals_match(wafer: Wafer) -> Bool {
  wafer.count(:untested) == maps.count(wafer.dies, die => die.bin() is none)
    and [1, 2, 5, 6, 8, 9].all(number => {
      wafer.count(:bin(bin(number))) == maps.count(wafer.dies, die => die.bin() == bin(number))
    })
    and [1, 2, 3].all(site => {
      wafer.count(:site(site)) == maps.count(wafer.dies, die => die.kept?.site == site)
    })
}

fn rules_hold() -> Bool {
  watch = Watched.snapshot()
  has_one_bin_each(watch) and totals_match(watch.wafer)
}

fn expect_whole_merge() {
  Watch { wafer, arrived } = Watched.snapshot()
  for index, stream in sent { expect arrived.filter(r => r.site == index + 1) == stream }

  expect [0, 1, 2, 3].map(x => wafer.dies[at(x)].bin()) == [bin(1), bin(5), bin(8), none]
  expect conflicts.list(wafer).map(it => (it.set_aside.site, it.set_aside.touchdown))
    == [(3, 1), (3, 2), (3, 3), (2, 4), (3, 4), (1, 5)]
}

test "however the sites interleave, the rules hold after every result and the map ends the same" {
  write_streams()
  sim.always(rules_hold, () => simulate(only: [], merge_streams))
  expect_whole_merge()
}

test "whatever fails, the rules hold, and a merge that succeeds has lost nothing" {
  write_streams()
  sim.always(rules_hold, () => simulate(merge_streams)) catch _ {
    expect sim.had_generated_fault()
    return
  }

  expect_whole_merge()
}

test "whatever fails or is faster, only the streams that lack their `end` are unfinished" {
  write_streams()
  Fs.files["site1"].extend("1,6,0,0,5")
  Fs.files["site3"].extend("end\n")
  finished = simulate(
    () => one_wafer(streams, plan, :required, new => Watched.apply(new))
  ) catch _ {
    expect sim.had_generated_fault()
    return
  }

  expect finished == [false, false, true]
  expect_whole_merge()
}

test "a merge may take days" {
  write_streams()
  _ = one_wafer(streams, plan, :optional, new => {
    _ = tasks.sleep(24h)
    Watched.apply(new)
  })

  expect_whole_merge()
}

test "one damaged stream fails the merge with its own message" {
  write_streams()
  Fs.files["site2"].extend("2,6,2,0,-1\n")
  expect sim.always(rules_hold, () => simulate(only: [], merge_streams)) fails BadInput {
    message: "site2: line 6: bin: can't be negative",
  }
}
