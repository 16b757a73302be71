// Shares out the daemon's own memory, so that a backlog can always be worked off.
//
// `Policy` says what `submit`, `retry`, `shelve` and `unshelve` do when it's short. A worker passes
// over mail that it has no room for. What a worker saves, and a `relabel`, are small changes that
// the store is told to allow even then.
import error
import runtime
import serving
import tasks
import ./batches
import ./complaints { Scope }
import ./state { State, database }

// ## What each command does

// A change meets a shortage by going ahead, by failing at once, or by waiting up to `patience` for
// it to pass and then failing.
type Response = go_ahead | refuse | wait

// There are two shortages. When memory is *full*, what's left is kept for the workers, so no more
// complaints may begin to wait. When it's *tight*, which is worse, there's no room even for a
// batch.
//
// A change that runs out of memory before it has done anything gets `tries` in all, since the
// store's own work on large rows can take the rest for a moment.
pub table Policy | when_full: Response | when_tight: Response | tries: Int {
  // Its sender still has the mail, and can send it again. It's no batch, so only "full" applies.
  submit_small   | :refuse             | :go_ahead            | 1
  // The store may still hold the last large mail, and lets go of it once memory has run short.
  submit_large   | :refuse             | :go_ahead            | 2
  // It has to work whatever the reasons' lengths, and its own earlier batches may be what's in the
  // way.
  retry          | :wait               | :refuse              | 10
  // It's meant to be run again as mail is parsed, so it just stops.
  unshelve       | :refuse             | :refuse              | 1
  // It's the way out of full memory. But putting away one of several floods takes more than it
  // frees, and pressing on would leave the workers none.
  shelve         | :go_ahead           | :refuse              | 1
  // Putting away nearly all of the backlog frees memory as it goes, so a shortage soon passes.
  shelve_backlog | :go_ahead           | :wait                | 1
}

const patience = 5s
const check_interval = 20ms
const pause_between_tries = 100ms
const large_mail_bytes = 1 << 20
const nearly_all_percent = 90

pub fn policy_to_submit(mail_size: Int) -> Policy {
  if mail_size > large_mail_bytes { :submit_large } else { :submit_small }
}

// This is for the batches after a shelve's first, which may have outrun the store. The first has
// freed nothing that it could wait for.
pub fn policy_to_keep_shelving(saved: State, source: Str, scope: Scope) -> Policy {
  is_nearly_all = 100 * saved.count_waiting(source) > nearly_all_percent * saved.waiting.size()
  if scope is :all and is_nearly_all { :shelve_backlog } else { :shelve }
}

// Makes one change to the saved state.
pub fn Policy.run<T: Copy + Owned, E: Copy>(self, change: concurrent fn() -> T fails E) -> T {
  for _ in 1..@tries {
    @check_full()
    return tasks.isolated(change) catch tasks.StopReport(stop) {
      if stop.reason is not :memory or stop.had_side_effect {
        fail error.other("{stop}").as_partly_done()
      }

      _ = tasks.sleep(pause_between_tries)
      continue
    }
  }

  @check_full()
  change()
}

// The same for a batch, which is told how many complaints it has the memory to move.
pub fn Policy.run_batch<T: Copy + Owned, E: Copy>(
  self,
  change: concurrent fn(Size) -> T fails E,
) -> T {
  @run(() => {
    if not @when_tight.gets_past(is_tight) { fail error.new(507, "memory is full") }
    change(batch_size())
  })
}

fn Policy.check_full(self) {
  if not @when_full.gets_past(is_full) {
    fail error.new(507, "memory is full, so nothing was saved")
  }
}

// Waits if it should, and returns whether the change may then go ahead.
fn Response.gets_past(self, is_short: fn() -> Bool) -> Bool {
  match self {
    :go_ahead => true
    :refuse => not is_short()
    :wait => {
      deadline = Clock.monotonic() + patience
      while is_short() {
        if Clock.monotonic() >= deadline or tasks.sleep(check_interval) is not :woke {
          return false
        }
      }

      true
    }
  }
}

// ## When memory is full

// The store refuses changes that add data once this much of the limit is in use.
const store_percent = 75

// Its caches grow as a backlog is parsed, and could then leave the workers nothing. So memory
// counts as full sooner, unless the backlog is so small a part of it that they must have grown
// already.
const full_percent = 66
const backlog_percent = 45

fn is_full() -> Bool {
  if not serving.lasts_past(full_percent, 0) { return false }
  limit = runtime.read(:memory_limit) else return false
  serving.lasts_past(store_percent, 0)
    or backlog_bytes(database.state()) > limit / 100 * backlog_percent
}

// A waiting complaint was measured to take this much, and this percentage of its source's name.
const waiting_row_bytes = 48
const waiting_name_percent = 150

// Returns about how much memory the waiting complaints take.
fn backlog_bytes(saved: State) -> Int {
  var bytes = 0, name = ""
  while saved.next_waiting_source(name) is some(next) {
    bytes_each = waiting_row_bytes + next.size * waiting_name_percent / 100
    bytes += saved.count_waiting(next) * bytes_each
    name = next
  }

  bytes
}

// Returns whether the store refused something for lack of memory. A full disk is a 507 too.
pub fn is_cause_of(trouble: error.Error) -> Bool {
  trouble.cause is :no_memory or (trouble.status == 507 and serving.lasts_past(full_percent, 0))
}

// ## When it's tight

// The store holds a batch's rows in memory for a while, which can outweigh what shelving frees. So
// batches stop short of the point where it would refuse every request, by the limit over this.
const headroom_divisor = 32

fn is_tight() -> Bool {
  limit = runtime.read(:memory_limit) else return false
  runtime.reserve(max(limit, 0) / headroom_divisor) is none
}

// ## What one task may hold

// However little is left, the runtime lets any task take this much.
const min_task_bytes = 64 << 10

// Past that, once a flood has filled memory, it stops a task that takes more than an eighth of
// what's left below 7/8 of the limit.
const task_ceiling_eighths = 7
const task_share_divisor = 8

// Moving one complaint takes up to this much memory, until its batch is saved.
const bytes_per_move = 16 << 10

fn task_allowance(share: Int) -> Int { max(share, min_task_bytes) }

fn batch_size() -> Size {
  limit = runtime.read(:memory_limit) else return batches.max_size
  used = runtime.read(:memory) else return batches.max_size
  ceiling = limit / 8 * task_ceiling_eighths
  min(task_allowance((ceiling - used) / task_share_divisor) / bytes_per_move, batches.max_size)
}

// A worker that's stopped for lack of memory pauses for this long.
pub const worker_pause = 1s

// Returns false if a worker would be stopped for holding this much mail, even if no other held any.
pub fn has_room_for_mail(size: Int) -> Bool {
  limit = runtime.read(:memory_limit) else return true
  held = (runtime.read(:memory_long_lived) else 0) + (runtime.read(:code_memory) else 0)
  size <= task_allowance(serving.may_hold(held, limit))
}
