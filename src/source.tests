import system { FakeDisk }
import ./input { read_lot, read_map }

with Fs, Disk, FileInfo, FileControl = FakeDisk.new()

// The fake disk can't read a named pipe, but a device is locked in the same way.
const device = "/dev/ttyS0"
const refusal = "/dev/ttyS0: another merge is reading it"

test "only a plain file can be open in two merges at once" {
  Fs.files["s"] = []
  Fs.files[device] = []
  first = [open("s"), open(device)]
  _ = open("s")
  expect open(device) fails BadInput { message: refusal }
  expect read_map(device, none) fails BadInput { message: refusal }
  expect read_lot(device) fails BadInput { message: refusal }

  first[1].close()
  _ = open(device)
}

test "a merge tries again if another locked the input at the same time, and then let go" {
  Fs.files[device] = []
  Disk.is_locked.answer_next(:unlocked)
  Disk.is_locked.answer_next(:locked)
  _first = open(device)
  expect Disk.lock.calls.map(call => call.args.mode) == [:shared, :unlock, :shared]
  expect open(device) fails BadInput { message: refusal }
}

test "an input that can't be locked is refused" {
  Fs.files[device] = []
  if each(true, false) {
    Disk.lock.answer_next(:failed(:unsupported))
  } else {
    Disk.is_locked.answer_next(:failed(:unsupported))
  }

  expect open(device) fails BadInput { .. }
}
