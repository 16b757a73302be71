// Gives each source its own small set of workers, which is known as shuffle sharding.

// The pool's workers are numbered from 0.
pub type WorkerNumber = Int where 0 <= it < 64

// Isolated sources all use the separate worker, which isn't in the pool.
pub type Worker = pooled(WorkerNumber) | separate

pub Worker is Shown {
  fn text(self) -> LogLine {
    match self {
      :pooled(number) => "worker {number}"
      :separate => "the separate worker"
    }
  }
}

// Bit n is set if worker n is in the set.
pub data WorkerSet { bits: u64 }

pub fn WorkerSet.has(self, worker: WorkerNumber) -> Bool { ((@bits >> worker) & 1) == 1 }

pub fn WorkerSet.size(self) -> Int { @bits.count_ones() }

pub fn WorkerSet.shared_with(self, other: WorkerSet) -> WorkerSet {
  WorkerSet { bits: @bits & other.bits }
}

pub fn WorkerSet.members(self) -> List<WorkerNumber> {
  var members = List<WorkerNumber>()
  for worker in 0..64 {
    if @has(worker) { members.push(worker) }
  }

  members
}

pub type PoolSize = Int where 1 <= it <= 64
pub type SetSize = Int where 1 <= it <= 4

// A new source is compared against every possible set, and other writers wait meanwhile.
const max_sets = 50_000

pub data Pool { workers: PoolSize, per_source: SetSize }

// Returns none if the pool has no sets at all, or too many to choose among quickly.
pub fn Pool.of(workers: PoolSize, per_source: SetSize) -> Pool? {
  pool = Pool { workers, per_source }
  if 1 <= pool.set_count() <= max_sets { pool } else { none }
}

pub fn Pool.set_count(self) -> Int {
  var count = 1
  for chosen in 0..@per_source { count = count * (@workers - chosen) / (chosen + 1) }
  count
}

// Returns the set for a new source, given the set of each source that's already known.
pub fn Pool.choose(self, taken: [WorkerSet]) -> WorkerSet {
  sets = all_sets(@workers, @per_source)
  sets.min_by(set => crowding(set, taken)) else panic("a pool has at least one set")
}

// Lists every set of `size` workers among the first `workers`.
fn all_sets(workers: Int, size: Int) -> List<WorkerSet> {
  require 0 <= workers <= 64, size >= 0

  if size == 0 { return [WorkerSet { bits: 0 }] }
  if workers == 0 { return [] }

  last = u64(1) << (workers - 1)
  with_last = all_sets(workers - 1, size - 1).map(set => WorkerSet { bits: set.bits | last })
  all_sets(workers - 1, size) + with_last
}

// Ranks a set, and lower is better. What counts most is its largest overlap with any source, which
// is greatest for a set that's taken. Then it's how many sources overlap it that much, and last the
// sum of the overlaps, which spreads the load.
fn crowding(set: WorkerSet, taken: [WorkerSet]) -> (Int, Int, Int) {
  var largest = 0, at_largest = 0, total = 0
  for other in taken {
    overlap = set.shared_with(other).size()
    if overlap > largest { (largest, at_largest) = (overlap, 0) }
    if overlap == largest { at_largest += 1 }
    total += overlap
  }

  (largest, at_largest, total)
}
