// Splits the commands that move many complaints into batches. Each batch is one change to the saved
// state, and other writers wait for it.
import ./complaints { Range, Scope }
import ./state { State }

const batch_size = 500

// A parser's reason may be 1 MiB, so a batch also ends once its reasons are this long.
const batch_bytes = 256 << 10

// `count` complaints were moved. The next batch begins at the id `next`, unless this is the last.
pub data Batch { count: Int, next: Int? }

fn batch_of(ids: [Int]) -> Batch { Batch { count: ids.size, next: ids.max().map(id => id + 1) } }

pub fn retry(edit saved: State, source: Str, from: Int, now: Moment) -> Batch {
  ids = saved.set_aside
    .all_with_key(it => it.kind, (source, false))
    .from(from)
    .limit(batch_size)
    .keys()
  for id in ids { saved.retry(id, now) }
  batch_of(ids)
}

pub fn shelve(edit saved: State, source: Str, range: Range, scope: Scope) -> Batch {
  aside = first_set_aside(saved, source, range, is_shelved: false)
  waiting = match scope {
    :all => saved.first_waiting(source, range, batch_size)
    :aside => List<Int>()
  }

  // Both lists are taken up to the same id, so a complaint that moves from one to the other between
  // batches isn't missed.
  end = min(aside.last() else range.to, waiting.last() else range.to)
  ids = (aside + waiting).filter(id => id <= end)
  for id in ids { saved.shelve(id) }
  batch_of(ids)
}

pub fn unshelve(edit saved: State, source: Str, range: Range, quota: Int, now: Moment) -> Batch {
  ids = first_set_aside(saved, source, range, is_shelved: true)
  for count, id in ids {
    if not saved.unshelve(id, quota, now) { return Batch { count, next: none } }
  }

  batch_of(ids)
}

fn first_set_aside(saved: State, source: Str, range: Range, is_shelved: Bool) -> List<Int> {
  rows = saved.set_aside.all_with_key(it => it.kind, (source, is_shelved))
  var ids = List<Int>(), size = 0
  for row in rows.from(range.from).through(range.to).limit(batch_size) {
    ids.push(row.key())
    size += row.value().reason.size
    if size >= batch_bytes { break }
  }

  ids
}
