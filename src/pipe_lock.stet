// Keeps two merges from reading one pipe, where each would get only some of its lines.
//
// An exclusive lock needs a file that's open for writing, and a pipe never ends while it has a
// writer. So a merge takes a shared lock, and then checks that nobody else has one.
import io
import system { Disk }

// Returns false at once if another merge has the pipe. The lock ends when the pipe is closed, even
// by a kill.
pub fn acquire(pipe: io.File) -> Bool fails io.Error {
  // Two merges can't both succeed, since the later one to lock the pipe sees the other's lock.
  claim if succeeds and result {
    (last Disk.lock(_, _, _, mode) returned :done and mode is :shared)
      and last Disk.is_locked returned :unlocked
  }

  // If two lock it at the same time, they let go and look again, so that they aren't both refused.
  while not is_held_by_another(pipe) {
    set_lock(pipe, :shared)
    if not is_held_by_another(pipe) { return true }
    set_lock(pipe, :unlock)
  }

  false
}

fn is_held_by_another(pipe: io.File) -> Bool fails io.Error {
  match Disk.is_locked(pipe.handle, 0, 1) {
    :locked => true
    :unlocked => false
    :failed(reason) => fail pipe.error(reason)
  }
}

fn set_lock(pipe: io.File, mode: system.Lock) fails io.Error {
  if Disk.lock(pipe.handle, 0, 1, mode) is :failed(reason) { fail pipe.error(reason) }
}
