// Splits the commands that move many complaints into batches. Each batch is one change to the saved
// state, and other writers wait for it.
import error
import runtime
import tasks
import ./complaints { Range, Scope }
import ./state { State }

const max_size = 500

// Moving one complaint takes up to this much memory, until its batch is saved.
const memory_per_move = 16 << 10

// A parser's reason may be 1 MiB, so a batch also ends once its reasons are this long.
const batch_bytes = 256 << 10

// `count` complaints were moved. The next batch begins at the id `next`, unless this is the last.
pub data Batch { count: Int, next: Int? }

// Returns how many complaints a batch has the memory for. A flood may have filled it, and a task is
// then stopped if it takes more than an eighth of what's left below 7/8 of the limit. If there's no
// room at all, this waits for up to `patience`.
pub fn size_that_fits(patience: Duration = 0s) -> Size {
  limit = runtime.read(:memory_limit) else return max_size

  // The store holds the moved rows in memory for a while, which can outweigh what shelving frees.
  // So stop well before the point where it would refuse every request.
  deadline = Clock.monotonic() + patience
  while runtime.reserve(max(limit, 0) / 32) is none {
    if Clock.monotonic() >= deadline or tasks.sleep(20ms) is not :woke {
      fail error.new(507, "memory is full")
    }
  }

  used = runtime.read(:memory) else return max_size
  room = (limit / 8 * 7 - used) / 8
  (room / memory_per_move).clamp(4, max_size)  // Any task may take 64 KiB.
}

// Returns how long a shelve may wait for room between its batches. Putting away nearly all of the
// waiting complaints frees memory as it goes, so a shortage soon passes. Putting away one of
// several floods takes more than it frees, and pressing on would leave the workers none.
pub fn patience_to_shelve(saved: State, source: Str, scope: Scope) -> Duration {
  own = saved.waiting.all_by(it => it.kind).under(source).count()
  if scope is :all and 10 * own > 9 * saved.waiting.size() { 5s } else { 0s }
}

fn batch_of(ids: [Int]) -> Batch { Batch { count: ids.size, next: ids.max().map(id => id + 1) } }

pub fn retry(edit saved: State, source: Str, from: Int, now: Moment, size: Size) -> Batch {
  ids = first_set_aside(saved, source, Range { from, to: saved.accepted }, size, is_shelved: false)
  saved.retry_each(ids, now)
  batch_of(ids)
}

pub fn shelve(edit saved: State, source: Str, range: Range, scope: Scope, size: Size) -> Batch {
  aside = first_set_aside(saved, source, range, size, is_shelved: false)
  waiting = match scope {
    :all => saved.first_waiting(source, range, size)
    :aside => List<Int>()
  }

  // Both lists are taken up to the same id, so a complaint that moves from one to the other between
  // batches isn't missed.
  end = min(aside.last() else range.to, waiting.last() else range.to)
  ids = (aside + waiting).filter(id => id <= end).sorted().first_items(size)
  saved.shelve_each(ids)
  batch_of(ids)
}

pub fn unshelve(
  edit saved: State,
  source: Str,
  range: Range,
  quota: Int,
  now: Moment,
  size: Size,
) -> Batch {
  ids = first_set_aside(saved, source, range, size, is_shelved: true)
  count = saved.unshelve_each(ids, quota, now)
  if count < ids.size { Batch { count, next: none } } else { batch_of(ids) }
}

fn first_set_aside(
  saved: State,
  source: Str,
  range: Range,
  size: Size,
  is_shelved: Bool,
) -> List<Int> {
  rows = saved.set_aside.all_with_key(it => it.kind, (source, is_shelved))
  var ids = List<Int>(), bytes = 0
  for row in rows.from(range.from).through(range.to).limit(size) {
    ids.push(row.key())
    bytes += row.value().reason.size
    if bytes >= batch_bytes { break }
  }

  ids
}
