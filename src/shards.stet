// Gives each source its own small set of workers, which is known as shuffle sharding.

// The pool's workers are numbered from 0.
pub type WorkerNumber = Int where 0 <= it < 64

// Isolated sources all use the separate worker, which isn't in the pool.
pub type Worker = pooled(WorkerNumber) | separate

pub Worker is Shown {
  fn text(self) -> LogLine {
    match self {
      :pooled(number) => "worker {number}"
      :separate => "the separate worker"
    }
  }
}

// Bit n is set if worker n is in the set.
pub data WorkerSet { bits: u64 }

pub fn WorkerSet.has(self, worker: WorkerNumber) -> Bool { ((@bits >> worker) & 1) == 1 }

pub fn WorkerSet.size(self) -> Int { @bits.count_ones() }

pub fn WorkerSet.shared_with(self, other: WorkerSet) -> WorkerSet {
  WorkerSet { bits: @bits & other.bits }
}

pub fn WorkerSet.members(self) -> List<WorkerNumber> {
  var members = List<WorkerNumber>()
  for worker in 0..64 {
    if @has(worker) { members.push(worker) }
  }

  members
}

pub type PoolSize = Int where 1 <= it <= 64
pub type SetSize = Int where 1 <= it <= 4

// A new source is compared against every possible set, and other writers wait meanwhile.
const max_sets = 50_000

pub data Pool { workers: PoolSize, per_source: SetSize }

// Returns none if the pool has no sets at all, or too many to choose among quickly.
pub fn Pool.of(workers: PoolSize, per_source: SetSize) -> Pool? {
  pool = Pool { workers, per_source }
  if 1 <= pool.set_count() <= max_sets { pool } else { none }
}

pub fn Pool.set_count(self) -> Int {
  var count = 1
  for chosen in 0..@per_source { count = count * (@workers - chosen) / (chosen + 1) }
  count
}

// Returns the set for a new source, given the set of each source that's already known.
pub fn Pool.choose(self, taken: [WorkerSet]) -> WorkerSet {
  claim is_set_of(result, @workers, @per_source)

  // No set is given out twice while an unused one remains.
  claim every set: WorkerSet {
    if is_set_of(set, @workers, @per_source) and not taken.has(set) { not taken.has(result) }
  }

  // Every set overlaps some source at least as much as the chosen one overlaps any.
  claim every set: WorkerSet {
    if is_set_of(set, @workers, @per_source) {
      largest_overlap(result, taken) <= largest_overlap(set, taken)
    }
  }

  sets = all_sets(@workers, @per_source)
  chosen = sets.min_by(set => crowding(set, taken)) else panic("a pool has at least one set")

  // A set that's taken overlaps its holder completely, and no overlap is larger than that.
  prove every other in taken { overlap_of(chosen, other) <= @per_source } by {
    shares_no_more(chosen.bits, other.bits)
  }

  prove every set in taken { overlap_of(set, set) == set.bits.count_ones() }
  chosen
}

// Whether a set has `size` workers, all among the first `workers`.
pub spec fn is_set_of(set: WorkerSet, workers: Int, size: Int) -> Bool {
  set.bits.count_ones() == size and (workers >= 64 or (workers >= 0 and (set.bits >> workers) == 0))
}

pub spec fn overlap_of(set: WorkerSet, other: WorkerSet) -> Int {
  (set.bits & other.bits).count_ones()
}

pub spec fn largest_overlap(set: WorkerSet, others: [WorkerSet]) -> Int {
  claim every other in others { overlap_of(set, other) <= result }
  claim if others.is_empty() {
    result == 0
  } else {
    any other in others { overlap_of(set, other) == result }
  }

  last = others.last() else return 0
  max(largest_overlap(set, others[..others.size - 1]), overlap_of(set, last))
}

// Lists every set of `size` workers among the first `workers`.
// allow(deep-input): It goes one level deeper for each worker.
fn all_sets(workers: Int, size: Int) -> List<WorkerSet> {
  require 0 <= workers <= 64, size >= 0
  claim terminates
  claim every set: WorkerSet { result.has(set) == is_set_of(set, workers, size) }

  if size == 0 { return [WorkerSet { bits: 0 }] }
  if workers == 0 { return [] }

  last: WorkerNumber = workers - 1
  without_last = all_sets(last, size)
  smaller = all_sets(last, size - 1)
  with_last = smaller.map(set => set.toggled(last))
  prove every set: WorkerSet { set.toggled(last).toggled(last) == set }

  prove every set: WorkerSet { with_last.has(set) == smaller.has(set.toggled(last)) }
  prove every set: WorkerSet {
    is_set_of(set, workers, size) == (without_last.has(set) or with_last.has(set))
  } by {
    has_last_or_not(set, last, size)
  }

  without_last + with_last
}

fn WorkerSet.toggled(self, worker: WorkerNumber) -> WorkerSet {
  WorkerSet { bits: @bits ^ (u64(1) << worker) }
}

// A set either lacks the last worker, or is a smaller set with that worker added.
proof fn has_last_or_not(set: WorkerSet, last: WorkerNumber, size: Int) {
  claim is_set_of(set, last + 1, size)
    == (is_set_of(set, last, size) or is_set_of(set.toggled(last), last, size - 1))

  toggles_back(set.bits, last)
  one_more_bit(set.toggled(last).bits, last)
  top_bit(set.bits, last)
}

proof fn shares_no_more(word: u64, other: u64) {
  claim (word & other).count_ones() <= word.count_ones() by bits
}

proof fn toggles_back(word: u64, at: WorkerNumber) {
  claim ((word ^ (u64(1) << at)) ^ (u64(1) << at)) == word by bits
}

proof fn one_more_bit(word: u64, at: WorkerNumber) {
  claim if (word >> at) == 0 {
    (word ^ (u64(1) << at)).count_ones() == word.count_ones() + 1
  } by bits
}

proof fn top_bit(word: u64, at: WorkerNumber) {
  claim (at == 63 or (word >> (at + 1)) == 0)
    == ((word >> at) == 0 or ((word ^ (u64(1) << at)) >> at) == 0) by bits
}

// Ranks a set, and lower is better. What counts most is how many sources have it already, and then
// its largest overlap with any. Ties go by how many sources overlap it that much, and last by the
// sum of the overlaps, which spreads the load.
fn crowding(set: WorkerSet, taken: [WorkerSet]) -> (Int, Int, Int, Int) {
  claim result.0 >= 0 and (result.0 > 0) == taken.has(set)
  claim result.1 == largest_overlap(set, taken)

  var holders = 0, largest = 0, at_largest = 0, total = 0
  for other in taken {
    if other == set { holders += 1 }
    overlap = set.shared_with(other).size()
    if overlap > largest { (largest, at_largest) = (overlap, 0) }
    if overlap == largest { at_largest += 1 }
    total += overlap
  }

  (holders, largest, at_largest, total)
}
