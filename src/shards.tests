fn assign(workers: PoolSize, per_source: SetSize, sources: Size) -> List<WorkerSet> {
  pool = Pool.of(workers, per_source) else panic("the test's pool is valid")
  var taken = List<WorkerSet>()
  for _ in 0..sources { taken.push(pool.choose(taken)) }
  taken
}

fn most_shared(workers: [WorkerNumber], others: [WorkerSet]) -> Int {
  others.map(other => workers.count(worker => other.has(worker))).max() else 0
}

expect Pool.of(2, 3) is none
expect Pool.of(64, 4) is none
expect Pool.of(34, 4)?.set_count() == 46_376 and Pool.of(35, 4) is none  // That has 52,360.
expect Pool.of(20, 3)?.set_count() == 1140
expect WorkerSet { bits: (u64(1) << 63) | 5 }.members() == [0, 2, 63]

test "a pool lists each of its sets once" {
  pool = Pool.of(each(1, 2, 3, 4, 5, 20, 34, 64), each(1, 2, 3, 4)) else return
  sets = all_sets(pool.workers, pool.per_source)
  expect sets.size == pool.set_count() and Set.of(sets.map(set => set.bits)).size == sets.size
  expect sets.all(set => set.size() == pool.per_source)
  expect sets.all(set => (set.bits >> (pool.workers - 1)) <= 1)
}

test "the first sources share no worker" {
  expect assign(6, 2, 3).map(set => set.members()) == [[0, 1], [2, 3], [4, 5]]
}

test "no three workers would have overlapped the earlier sources less" {
  sets = assign(12, 3, 40)
  for at, chosen in sets {
    least = most_shared(chosen.members(), sets[..at])
    for a in 0..12 {
      for b in 0..a {
        for c in 0..b { expect least <= most_shared([a, b, c], sets[..at]) }
      }
    }
  }
}

test "every set is used once before any is used twice, and twice before any third time" {
  pool = Pool.of(each(1, 2, 5, 8), each(1, 2, 3, 4)) else return
  sets = assign(pool.workers, pool.per_source, 2 * pool.set_count())
  for round in sets.chunks(pool.set_count()) {
    expect Set.of(round.map(set => set.bits)).size == pool.set_count()
  }
}

test "once every set is in use, one with the fewest sources is shared" {
  pool = Pool { workers: 4, per_source: 2 }
  sets = all_sets(4, 2)
  rarest = sets[each(0..6)]
  crowded = sets.filter(set => set != rarest)
  expect pool.choose(crowded + sets + sets) == rarest
}

test "the load is spread evenly" {
  sets = assign(20, 3, 200)
  for worker in 0..20 { expect 28 <= sets.count(set => set.has(worker)) <= 32 }
}
