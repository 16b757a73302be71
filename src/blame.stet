// Decides whether a source is the likely cause of the failures on its workers.
import ./parser { Failure }
import ./shards { WorkerNumber }

// A source is judged by this many of its latest attempts, so rare failures never add up.
const attempts_kept = 20

// One bad message isn't enough to isolate its source, however often it fails.
const min_failed_complaints = 3

// One try at parsing one complaint. `order` counts the attempts of all sources. A failure is kept
// only if its process had seen no other source's mail, which might have been what broke it.
pub data Attempt { order: Int, id: Int, worker: WorkerNumber, failure: Failure? }

// Returns a source's history with one more attempt.
pub fn extended(history: [Attempt], attempt: Attempt) -> List<Attempt> {
  claim every kept in result { kept == attempt or history.has(kept) }
  claim result == last_twenty(history + [attempt])

  history.last_items(attempts_kept - 1) + [attempt]
}

pub fn without(attempts: [Attempt], id: Int) -> List<Attempt> {
  attempts.filter(attempt => attempt.id != id)
}

pub spec fn last_twenty(attempts: [Attempt]) -> [Attempt] { attempts[max(attempts.size - 20, 0)..] }

// Returns the failures in a source's history, if they're enough to suspect it. They may all be on
// one worker, since a worker gets a new process after each failure.
pub fn suspicious_failures(history: [Attempt]) -> List<Attempt>? {
  claim if result is some(found) {
    has_three_failed_complaints(found) and every attempt in found { history.has(attempt) }
  }

  claim (result is not none) == has_three_failed_complaints(failures_in(history))
  claim if result is some(found) { found == failures_in(history) }

  failures = history.filter(attempt => attempt.failure is not none)
  complaints = Set.of(failures.map(attempt => attempt.id))
  if complaints.size < min_failed_complaints { return none }

  spec ids = complaints.keys()
  prove ids[0] != ids[1] and ids[1] != ids[2] and ids[0] != ids[2]
  prove every i in 0..3 {
    any attempt in failures { attempt.id == ids[i] }
  }

  failures
}

pub spec fn failures_in(history: [Attempt]) -> [Attempt] {
  history.filter(attempt => attempt.failure is not none)
}

pub spec fn has_three_failed_complaints(attempts: [Attempt]) -> Bool {
  (every attempt in attempts { attempt.failure is not none }) and any a in attempts {
    any b in attempts {
      any c in attempts { a.id != b.id and b.id != c.id and a.id != c.id }
    }
  }
}

// Returns true if the suspect is no worse than its neighbors: others have used the same workers
// since its failures began, and all of them failed at least half of the time. One healthy neighbor
// is enough to show that the workers are fine, so bad sources can't cover for each other.
pub fn is_widespread(failures: [Attempt], other_histories: [List<Attempt>]) -> Bool {
  claim result
    == ((any history in other_histories { is_neighbor(history, failures) })
      and every history in other_histories { not is_healthy(history, failures) })

  first = failures.first() else return false
  var has_neighbor = false
  for history in other_histories {
    alongside = history.filter(attempt => {
      attempt.order > first.order and failures.any(failed => failed.worker == attempt.worker)
    })

    if alongside.is_empty() { continue }
    if 2 * alongside.count(attempt => attempt.failure is not none) < alongside.size { return false }
    has_neighbor = true
  }

  has_neighbor
}

// Whether a source has used the suspect's failing workers since the first of its failures.
pub spec fn is_neighbor(history: [Attempt], failures: [Attempt]) -> Bool {
  attempts_beside(history, failures).size > 0
}

// Whether fewer than half of those attempts failed.
pub spec fn is_healthy(history: [Attempt], failures: [Attempt]) -> Bool {
  beside = attempts_beside(history, failures)
  2 * beside.count(attempt => attempt.failure is not none) < beside.size
}

spec fn attempts_beside(history: [Attempt], failures: [Attempt]) -> [Attempt] {
  first = failures.first() else return []
  history.filter(attempt => {
    attempt.order > first.order and failures.any(failed => failed.worker == attempt.worker)
  })
}
