// Splits the commands that move many complaints into batches. Each batch is one change to the saved
// state, and other writers wait for it.
import ./complaints { Range, Scope }
import ./state { State }

// memory.stet makes a batch smaller than this if it has to.
pub const max_size = 500

// A parser's reason may be 1 MiB, so a batch also ends once its reasons are this long.
const batch_bytes = 256 << 10

// `count` complaints were moved. The next batch begins at the id `next`, unless this is the last.
pub data Batch { count: Int, next: Int? }

fn batch_of(ids: [Int]) -> Batch { Batch { count: ids.size, next: ids.max().map(id => id + 1) } }

pub fn retry(edit saved: State, source: Str, from: Int, now: Moment, size: Size) -> Batch {
  ids = first_set_aside(saved, source, Range { from, to: saved.accepted }, size, is_shelved: false)
  saved.retry_each(ids, now)
  batch_of(ids)
}

pub fn shelve(edit saved: State, source: Str, range: Range, scope: Scope, size: Size) -> Batch {
  aside = first_set_aside(saved, source, range, size, is_shelved: false)
  waiting = match scope {
    :all => saved.first_waiting(source, range, size)
    :aside => List<Int>()
  }

  // Both lists are taken up to the same id, so a complaint that moves from one to the other between
  // batches isn't missed.
  end = min(aside.last() else range.to, waiting.last() else range.to)
  ids = (aside + waiting).filter(id => id <= end).sorted().first_items(size)
  saved.shelve_each(ids)
  batch_of(ids)
}

pub fn unshelve(
  edit saved: State,
  source: Str,
  range: Range,
  quota: Int,
  now: Moment,
  size: Size,
) -> Batch {
  ids = first_set_aside(saved, source, range, size, is_shelved: true)
  count = saved.unshelve_each(ids, quota, now)
  if count < ids.size { Batch { count, next: none } } else { batch_of(ids) }
}

fn first_set_aside(
  saved: State,
  source: Str,
  range: Range,
  size: Size,
  is_shelved: Bool,
) -> List<Int> {
  rows = saved.set_aside.all_with_key(it => it.kind, (source, is_shelved))
  var ids = List<Int>(), bytes = 0
  for row in rows.from(range.from).through(range.to).limit(size) {
    ids.push(row.key())
    bytes += row.value().reason.size
    if bytes >= batch_bytes { break }
  }

  ids
}
