import sim
import system { FakeDisk }
import ./merge
import ./samples { lot_after, plan, result, wafer_after }

test "a result goes to the wafer that it names, and one for any other wafer is a stray" {
  lot = lot_after([
    ("W1", result(1, 1, 0, 8)),
    ("W2", result(1, 2, 0, 1)),
    ("w1", result(1, 3, 0, 5)),
  ])
  expect lot.wafers.keys() == ["W2", "W1"]
  expect lot.wafers["W1"].dies == wafer_after([result(1, 1, 0, 8)]).dies
  expect lot.wafers["W2"].dies == wafer_after([result(1, 2, 0, 1)]).dies
  expect lot.strays == [WaferResult { wafer: "w1", result: result(1, 3, 0, 5) }]
}

// The owner's lot, kept where `always` can look at it between any two results.
shared port Watched = Watch { apply, snapshot }

type Watch { lot: Lot, arrived: List<WaferResult> = [] }

fn Watch.apply(edit self, new: WaferResult) {
  @lot.apply(new)
  @arrived.push(new)
}

fn Watch.snapshot(self) -> Watch { self }

with Watched = Watch { lot: lot_after([]) }, Fs, Disk, FileInfo, FileControl = FakeDisk.new()

fn each_result_is_in_its_place() -> Bool {
  Watch { lot, arrived } = Watched.snapshot()
  lot.strays == arrived.filter(each => each.wafer == "W9") and lot.wafers.all((id, wafer) => {
    own = arrived.filter(each => each.wafer == id).map(each => each.result)
    wafer.dies == wafer_after(own).dies
  })
}

test "however the sites interleave, and whatever fails, each wafer has just its own results" {
  // The two sites race for die 1, and take the wafers in different orders.
  header = "wafer,site,touchdown,x,y,bin\n"
  Fs.files["a"] = concat([header, "W1,1,1,1,0,8\nW2,1,1,1,0,1\nW9,1,1,1,0,6\nW1,1,3,1,0,1\n"])
  Fs.files["b"] = concat([header, "W2,2,2,1,0,5\nW9,2,1,2,0,1\nW1,2,2,1,0,9\n"])
  streams: List<Path> = ["a", "b"]
  _ = sim.always(each_result_is_in_its_place, () => simulate(() => {
    merge.whole_lot(streams, plan, :optional, new => Watched.apply(new))
  })) catch _ {
    expect sim.had_generated_fault()
    return
  }

  Watch { lot, arrived } = Watched.snapshot()
  expect arrived.size == 7 and lot.strays.size == 2
  expect lot.wafers["W1"].dies[samples.at(1)].kept == result(1, 3, 1, 1, line: 3)
  expect lot.wafers["W2"].dies[samples.at(1)].kept == result(2, 2, 1, 5, line: 2)
}
