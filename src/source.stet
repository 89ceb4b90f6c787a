// An input as a file or a pipe: opening it, keeping other readers out, and reporting a failed read.
import cli
import io
import system { Disk }
import ./pipe_lock

// What's wrong with an input, as a message for the user that names the file.
pub data BadInput { message: Text }

// Makes a call on an input. If the input can't be opened or read, that's bad input too.
pub fn or_bad_input<T>(call: fn() -> T fails io.Error) -> T fails BadInput {
  call() catch e { fail BadInput { message: e.unquoted() } }
}

// Two readers of one pipe would each get a part of its lines.
pub fn check_distinct(streams: [cli.File]) fails BadInput {
  // A probe card may have thousands of sites, so the disk is asked about each stream only once.
  claim io.stat.calls.size <= streams.size
  claim never uses files except [io.stat]

  var seen = Set<(Int, Int)>()
  for stream in streams {
    // A missing stream is reported when it's opened.
    stat = or_bad_input(() => io.stat(stream.path())) else continue
    identity = (stat.device, stat.inode)
    if seen.has(identity) {
      fail BadInput { message: "{stream.text()}: this stream was given twice" }
    }

    seen.add(identity)
  }
}

// An open input that no other merge can take rows from. Every input is read through one.
pub type Source { file: io.File }

// Reads nothing yet. Only a plain file may be shared, since each reader gets all of it.
pub fn open(path: Path) -> Source fails BadInput {
  claim if succeeds {
    (last Source.stat returned stat and stat.kind is :file) or pipe_lock.acquire returned true
  }

  source = Source { file: or_bad_input(() => io.open(path)) }
  if source.stat().kind is not :file and not or_bad_input(() => pipe_lock.acquire(source.file)) {
    fail BadInput { message: "{source.file.name}: another merge is reading it" }
  }

  source
}

pub fn Source.stat(self) -> io.Stat fails BadInput { or_bad_input(() => @file.stat()) }

pub fn Source.reader(self) -> io.Reader { @file.reader() }

// Closes an input before it's dropped. It was only read, so a failure loses nothing.
pub fn Source.close(self) { _ = Disk.close(@file.handle) }
