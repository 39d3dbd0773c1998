// Takes turns at the stone.
//
// The file's own lock keeps a writer apart from every other command, of any version. But questions
// share it, so they could keep it from a writer for ever. So a writer that has to wait also locks
// one byte, whose place is the time of its arrival, and a question waits until no earlier place is
// locked. That takes only permission to read, and later writers can't hold the question back there.
//
// Places only decide who goes first, so where the disk can't lock bytes, commands do without them.
import io
import system { Disk }

// Waits for the writers that arrived earlier, and for any that's carving.
pub fn wait_to_read(file: io.File) {
  arrival = place_for_now()
  while is_locked(file, first_place, arrival) and has_places(file) {
    if Timer.sleep(1ms) is not :woke { fail file.error(:canceled) }
  }

  file.lock(shared: true)
}

// Waits for the questions that arrived earlier, and for other writers.
pub fn wait_to_carve(file: io.File) {
  file.lock(wait: 0s) catch io.Error { reason: :busy, .. } {
    place = place_for_now()
    if has_places(file) { _ = Disk.lock(file.handle, place, 1, :shared) }
    file.lock()
    _ = Disk.lock(file.handle, place, 1, :unlock)
  }
}

const first_place = 1

fn place_for_now() -> Int { max(Clock.now().micros(), first_place) }

// On some disks, such as NFS, the file's own lock is one on all of its bytes, and so looks like a
// queue. It shows by covering the one byte that isn't a place.
fn has_places(file: io.File) -> Bool { not is_locked(file, 0, 0) }

fn is_locked(file: io.File, first: Int, last: Int) -> Bool {
  Disk.is_locked(file.handle, first, last - first + 1) is :locked
}
