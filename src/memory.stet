// Shares out the daemon's own memory, so that a backlog can always be worked off.
import error
import runtime
import serving
import tasks
import ./state { State, database }

// The store refuses changes that add data once this much of the limit is in use.
const store_percent = 75

// Its caches grow as a backlog is parsed, and could then leave the workers nothing. So memory
// counts as full sooner, unless the backlog is so small a part of it that they must have grown
// already.
const full_percent = 66
const backlog_percent = 45

fn is_full() -> Bool {
  if not serving.lasts_past(full_percent, 0) { return false }
  limit = runtime.read(:memory_limit) else return false
  serving.lasts_past(store_percent, 0)
    or backlog_bytes(database.state()) > limit / 100 * backlog_percent
}

// Returns about how much memory the waiting complaints take, by what was measured for each.
fn backlog_bytes(saved: State) -> Int {
  var bytes = 0, name = ""
  while saved.next_waiting_source(name) is some(next) {
    bytes += saved.waiting.all_by(it => it.kind).under(next).count() * (48 + next.size * 3 / 2)
    name = next
  }

  bytes
}

// Call this before a change that has more complaints wait. It waits up to `patience` for room.
pub fn check_room(patience: Duration = 0s) {
  deadline = Clock.monotonic() + patience
  while is_full() {
    if Clock.monotonic() >= deadline or tasks.sleep(20ms) is not :woke {
      fail error.new(507, "memory is full, so nothing was saved")
    }
  }
}

// Makes a change that has more complaints wait, and that takes much memory. The store's own work on
// large rows can take the rest for a moment, so a change that's stopped gets up to `tries` in all.
pub fn change_with_room<T: Copy + Owned, E: Copy>(
  tries: Int,
  patience: Duration,
  change: concurrent fn() -> T fails E,
) -> T {
  for _ in 1..tries {
    check_room(patience)
    return tasks.isolated(change) catch tasks.StopReport(stop) {
      if stop.reason is not :memory or stop.had_side_effect {
        fail error.other("{stop}").as_partly_done()
      }

      _ = tasks.sleep(100ms)
      continue
    }
  }

  check_room(patience)
  change()
}

// Returns false if a worker would be stopped for holding this much mail, even if no other held any.
pub fn has_room_for_mail(size: Int) -> Bool {
  limit = runtime.read(:memory_limit) else return true
  held = (runtime.read(:memory_long_lived) else 0) + (runtime.read(:code_memory) else 0)
  size <= max(serving.may_hold(held, limit), 64 << 10)  // Any task may take 64 KiB.
}

// Returns whether the store refused something for lack of memory. A full disk is a 507 too.
pub fn is_cause_of(trouble: error.Error) -> Bool {
  trouble.cause is :no_memory or (trouble.status == 507 and serving.lasts_past(full_percent, 0))
}
