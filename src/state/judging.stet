// Saves what came of each try, and isolates and releases sources. blame.stet has the rule.
part of state

// A complaint is set aside once it has made this many parsers fail.
const max_failures = 2

// A failure is the source's own if its process had seen no other source's mail.
pub type Outcome = answered(Answer) | failed(Failure, is_own: Bool)

// Saves what came of giving a complaint to a parser. Returns true if that isolates its source.
pub fn State.record(edit self, id: Int, worker: Worker, outcome: Outcome, now: Moment) -> Bool {
  // Only a complaint's own source can be isolated, and only if the failure was its own.
  claim every name: Text {
    if @is_isolated(name) and not (old self).is_isolated(name) {
      outcome is :failed(_, true) and (old @waiting).row(id)?.source == name
    }
  }

  // No outcome ends an isolation.
  claim every name: Text { @is_isolated(name) or not (old self).is_isolated(name) }

  // The complaint moves on as its outcome says, and no other does.
  claim if (old @waiting).row(id) is some(was) {
    @has_outcome(id, was, outcome)
  } else {
    identical(self, old self)
  }

  claim @moves_only(old self, id) and @keeps_sources_of(old self)

  // Each try that counts is judged, and no other leaves a trace in any source's history.
  claim if (old @waiting).row(id) is some(was)
      and not (old self).is_isolated(was.source)
      and counts(worker, outcome) {
    any attempt: Attempt {
      attempt.order == @attempts
        and attempt.order > old @attempts
        and describes(attempt, id, worker, outcome)
        and @has_judged(old self, was.source, attempt)
        and result == @is_isolated(was.source)
    }
  } else {
    not result and identical(@histories, old @histories)
  }

  // `State.rules` asks this of every change, but its proof is only quick here.
  claim if (old self).is_valid() { @is_valid() }

  // A complaint is run again if saving its outcome seemed to fail, but that may have been saved.
  waiting = @waiting.get(id) else return false
  @advance(id, waiting, outcome)

  :pooled(number) = worker else return false
  failure: Failure? = match outcome {
    :answered(_) => none
    :failed(failure, true) => failure
    :failed(_, false) => return false  // It says nothing about any one source.
  }

  @attempts += 1
  @judge(waiting.source, Attempt { order: @attempts, id, worker: number, failure }, now)
}

fn State.advance(edit self, id: Int, waiting: Waiting, outcome: Outcome) {
  match outcome {
    :answered(:parsed(report)) => {
      @waiting.remove(id)
      @parsed.insert(id, Parsed { source: waiting.source, position: @parsed.size() + 1, report })
      @add_charge(waiting.source, -waiting.charge)
    }
    :answered(:rejected(reason)) => @put_aside(id, waiting, reason)
    :failed(..) if waiting.failures + 1 < max_failures => {
      @waiting.put(id, Waiting { ..waiting, failures: waiting.failures + 1 })
    }
    :failed(failure, _) => @put_aside(id, waiting, "the parser {failure.describe()}")
  }
}

// Adds an attempt to its source's history. Returns true if that isolates the source.
fn State.judge(edit self, name: Str, attempt: Attempt, now: Moment) -> Bool {
  claim if not (old self).is_isolated(name) {
    @has_judged(old self, name, attempt) and result == @is_isolated(name)
  }

  source = @source(name)
  if source.isolation is not none { return false }

  history = blame.extended(@histories.get(name) else [], attempt)
  @histories.put(name, history)
  if attempt.failure is none { return false }

  evidence = blame.suspicious_failures(history) else return false
  if @are_neighbors_failing(name, evidence) { return false }

  @histories.remove(name)  // It starts afresh when it's released.
  @sources.put(name, Source { ..source, isolation: Isolation { since: now, evidence } })
  true
}

fn State.are_neighbors_failing(self, name: Str, failures: [Attempt]) -> Bool {
  claim result == (@has_neighbor(name, failures) and not @has_healthy_neighbor(name, failures))

  blame.is_widespread(failures, @histories_except(name))
}

fn State.histories_except(self, name: Str) -> List<List<Attempt>> {
  claim every history: List<Attempt> {
    result.has(history) == any other: Text { other != name and @histories.row(other) == history }
  }

  @histories.all().before(name).values() + @histories.all().after(name).values()
}

// Moves an isolated source back to its own workers.
pub fn State.release(edit self, name: Str, now: Moment) {
  claim succeeds == (old self).is_isolated(name)
  claim not @is_isolated(name) and @keeps_sources_of(old self)
  claim @sources.differs_only_at(old @sources, name)
    and @caused_waits.differs_only_at(old @caused_waits, name)

  source = @sources.get(name) else fail Refusal.unknown_source
  if source.isolation is none { fail Refusal.not_isolated }
  @sources.put(name, Source {
    ..source,
    isolation: none,
    releases: source.releases + 1,
    released_at: now,
  })

  @caused_waits.remove(name)
}
