// Shares out the daemon's own memory, so that a backlog can always be worked off.
import error
import serving
import tasks

// No more complaints begin to wait once this much of the limit is in use. The store would take them
// up to 75%, but its caches grow as they're parsed, and would then leave the workers nothing.
const full_percent = 66

fn is_full() -> Bool { serving.lasts_past(full_percent, 0) }

// Call this before a change that has more complaints wait. It waits up to `patience` for room.
pub fn check_room(patience: Duration = 0s) {
  deadline = Clock.monotonic() + patience
  while is_full() {
    if Clock.monotonic() >= deadline or tasks.sleep(20ms) is not :woke {
      fail error.new(507, "memory is full, so nothing was saved")
    }
  }
}
