// The rules that every change to the saved state has to keep, and the terms that its claims use.
part of state

pub State is saved_state.Stored {
  fn rules(before: State, after: State, edit tx: saved_state.Tx) {
    keeps_workers = after.sources.all_changes(before.sources, (_, was, now) => {
      was is none or was?.workers == now?.workers
    })

    kept_workers = tx.keeps_rule("a source keeps its workers", keeps_workers)
    proved require kept_workers

    kept_accepted =
      tx.keeps_rule("what's accepted stays accepted", after.accepted >= before.accepted)
    proved require kept_accepted

    // These are only proved, so they cost nothing as the daemon runs.
    if not tx.skips_proof {
      proved require if before.is_valid() { after.is_valid() }
      proved require if before.is_valid() { after.assigns_fairly_since(before) }
      proved require if before.is_valid() { after.keeps_complaints_of(before) }
      proved require if before.is_valid() { after.keeps_mail_of(before) }
      proved require if before.is_valid() { after.keeps_results_of(before) }
      proved require if before.is_valid() { after.clears_released_since(before) }
      proved require if before.is_valid() { after.keeps_shelf_of(before) }
    }
  }
}

spec fn State.is_valid(self) -> Bool {
  @has_sets_of_pool()
    and @accounts_for_all()
    and @knows_each_source()
    and @blames_fairly()
    and @keeps_no_history_of_isolated()
    and @charges_add_up()
    and @numbers_results()
    and @has_no_stray_mail()
}

pub proof fn new_state_is_valid() { claim State.new().is_valid() }

// Each source has as many workers as the pool gives, and all of them are in the pool.
spec fn State.has_sets_of_pool(self) -> Bool {
  every name: Text {
    if @sources.row(name) is some(source) {
      @pool is some(pool) and shards.is_set_of(source.workers, pool.workers, pool.per_source)
    }
  }
}

// The pool is never changed. Sources are added one at a time, so each is compared with all the
// earlier ones.
spec fn State.assigns_fairly_since(self, before: State) -> Bool {
  (before.pool is none or @pool == before.pool)
    and @sources.size() <= before.sources.size() + 1
    and every name: Text {
      if before.sources.row(name) is none and @sources.row(name) is some(added) {
        before.is_fair_to_give(added.workers) and before.overlaps_least(added.workers)
      }
    }
}

// No two sources get the same set while an unused one remains.
spec fn State.is_fair_to_give(self, chosen: WorkerSet) -> Bool {
  @pool is some(pool) and every set: WorkerSet {
    if shards.is_set_of(set, pool.workers, pool.per_source) and not @has_given_out(set) {
      not @has_given_out(chosen)
    }
  }
}

spec fn State.has_given_out(self, set: WorkerSet) -> Bool {
  any name: Text { @sources.row(name) is some(source) and source.workers == set }
}

// However much `chosen` overlaps a source, each of the pool's sets overlaps some source as much.
spec fn State.overlaps_least(self, chosen: WorkerSet) -> Bool {
  @pool is some(pool) and every set: WorkerSet {
    every taken: WorkerSet {
      if shards.is_set_of(set, pool.workers, pool.per_source) and @has_given_out(taken) {
        any other: WorkerSet {
          @has_given_out(other)
            and shards.overlap_of(set, other) >= shards.overlap_of(chosen, taken)
        }
      }
    }
  }
}

// Every accepted complaint is parsed, waiting or set aside, and only one of those.
spec fn State.accounts_for_all(self) -> Bool {
  every id: Int {
    Int(@parsed.row(id) is not none)
        + Int(@waiting.row(id) is not none)
        + Int(@set_aside.row(id) is not none)
      == Int(1 <= id <= @accepted)
  }
}

// The scheduler looks for sources after "", and then at their workers, so it can find any
// complaint.
spec fn State.knows_each_source(self) -> Bool {
  every id: Int {
    if @source_of(id) is some(name) { name != "" and @sources.row(name) is not none }
  }
}

// A complaint keeps its charge until it's parsed. A change that gives it another source moves no
// other complaint, and is counted among the old source's losses.
spec fn State.keeps_complaints_of(self, before: State) -> Bool {
  every id: Int {
    if before.source_of(id) is some(name) {
      (@source_of(id) == name
          or (@moves_only(before, id) and @losses_of(name) > before.losses_of(name)))
        and (@parsed.row(id) is not none or @charge_of(id) == before.charge_of(id))
    }
  }
}

// Each method that changes the state claims this, except for `relabel`.
spec fn State.keeps_sources_of(self, before: State) -> Bool {
  if before.accounts_for_all() {
    every id: Int {
      before.source_of(id) is none or @source_of(id) == before.source_of(id)
    }
  }
}

spec fn State.losses_of(self, name: Text) -> Int { @sources.row(name)?.losses else 0 }

spec fn State.source_of(self, id: Int) -> Text? {
  @waiting.row(id)?.source else @set_aside.row(id)?.source else @parsed.row(id)?.source
}

spec fn State.charge_of(self, id: Int) -> Int? {
  @waiting.row(id)?.charge else @set_aside.row(id)?.charge
}

spec fn State.is_shelved(self, id: Int) -> Bool {
  @set_aside.row(id) is some(row) and row.is_shelved
}

// A shelved complaint stays as it is, but for its source, until it's brought back with two fresh
// tries. No other comes to count as brought back, and that lasts for as long as it waits. Each
// shelving is counted, so a try from before it can always be told from one that began after it.
spec fn State.keeps_shelf_of(self, before: State) -> Bool {
  every id: Int {
    (if before.is_shelved(id) {
      @is_same_but_for_source(before, id) or @waiting.row(id)?.failures == 0
    })
      and (if @waiting.row(id) is some(row) {
        row.is_brought_back
          == (before.is_shelved(id) or before.waiting.row(id)?.is_brought_back == true)
      })
      and if before.shelvings_of(id) is some(earlier) and @shelvings_of(id) is some(count) {
        count == earlier + Int(@is_shelved(id) and not before.is_shelved(id))
      }
  }
}

spec fn State.shelvings_of(self, id: Int) -> Int? {
  @waiting.row(id)?.shelvings else @set_aside.row(id)?.shelvings
}

// A change only touches the mail of complaints that it accepts.
spec fn State.keeps_mail_of(self, before: State) -> Bool {
  every id: Int {
    every at: Int {
      if not (before.accepted < id <= @accepted) {
        @mail.row((id, at)) == before.mail.row((id, at))
      }
    }
  }
}

spec fn State.has_no_stray_mail(self) -> Bool {
  every id: Int {
    every at: Int { id <= @accepted or @mail.row((id, at)) is none }
  }
}

// Whether the rows under `id` are the pieces of `mail`, and no others.
spec fn State.holds_mail(self, id: Int, mail: [u8]) -> Bool { @holds_pieces(id, mail, mail.size) }

// The same, but for just its first `count` pieces.
spec fn State.holds_pieces(self, id: Int, mail: [u8], count: Int) -> Bool {
  every at: Int {
    if 0 <= at < mail.size and at % piece_bytes == 0 and at / piece_bytes < count {
      @mail.row((id, at)) is some(piece) and piece == mail[at..min(at + piece_bytes, mail.size)]
    } else {
      @mail.row((id, at)) is none
    }
  }
}

// Whether `piece` is what `mail` has from `at` on, if a piece of it begins there.
spec fn is_piece_of(piece: [u8], mail: [u8], at: Int) -> Bool {
  if 0 <= at <= mail.size and at % piece_bytes == 0 {
    piece == mail[at..min(at + piece_bytes, mail.size)]
  }
}

// A result is never altered or taken back, and a new one comes after all the earlier ones. So
// whoever asks for those after the last position that they saw misses none.
spec fn State.keeps_results_of(self, before: State) -> Bool {
  every id: Int {
    if before.parsed.row(id) is some(earlier) {
      @parsed.row(id) == earlier
    } else if @parsed.row(id) is some(added) {
      added.position > before.parsed.count_in(:all)
    } else {
      true
    }
  }
}

// The results' positions run from 1 to their count, and no two have the same one.
spec fn State.numbers_results(self) -> Bool {
  every id: Int {
    if @parsed.row(id) is some(row) {
      1 <= row.position <= @parsed.count_in(:all)
        and every other: Int { other == id or @parsed.row(other)?.position != row.position }
    }
  }
}

// What a source has used of its quota is what its waiting and set-aside complaints add up to, less
// the shelved ones.
spec fn State.charges_add_up(self) -> Bool {
  every name: Text { @quota_used(name) == @charged_to(name) }
}

spec fn State.quota_used(self, name: Text) -> Int { @sources.row(name)?.quota_used else 0 }

spec fn State.charged_to(self, name: Text) -> Int {
  @waiting.sum(row => if row.source == name { row.charge } else { 0 })
    + @set_aside.sum(row => if row.source == name and not row.is_shelved { row.charge } else { 0 })
}

// A source is judged only by its own complaints, and an isolated one has had at least three fail.
spec fn State.blames_fairly(self) -> Bool {
  (every name: Text {
    if @histories.row(name) is some(history) {
      every attempt in history { @is_from(attempt.id, name) }
    }
  })
    and every name: Text {
      if @sources.row(name) is some(source) and source.isolation is some(isolation) {
        blame.has_three_failed_complaints(isolation.evidence)
          and every attempt in isolation.evidence { @is_from(attempt.id, name) }
      }
    }
}

spec fn State.is_from(self, id: Int, name: Text) -> Bool {
  (@parsed.row(id) is some(row) and row.source == name)
    or (@waiting.row(id) is some(row) and row.source == name)
    or (@set_aside.row(id) is some(row) and row.source == name)
}

spec fn State.keeps_no_history_of_isolated(self) -> Bool {
  every name: Text { not @is_isolated(name) or @histories.row(name) is none }
}

// A release clears the source's record of failures and its report.
spec fn State.clears_released_since(self, before: State) -> Bool {
  every name: Text {
    if before.is_isolated(name) and not @is_isolated(name) {
      @histories.row(name) is none and @caused_waits.row(name) is none
    }
  }
}

spec fn State.is_isolated(self, name: Text) -> Bool {
  @sources.row(name) is some(source) and source.isolation is not none
}

// ## The terms that State's methods use in their claims

// These limits are README.md's, written out so that a slip in the code's constants is noticed.
spec fn charge_for(mail: [u8]) -> Int { max(mail.size, 4096) }

spec fn State.has_room_for_source(self, name: Text) -> Bool {
  @sources.row(name) is not none or @sources.size() < 5000
}

// A rejection sets a complaint aside at once, and a failure does at the second try.
spec fn State.has_outcome(self, id: Int, was: Waiting, outcome: Outcome) -> Bool {
  match outcome {
    :answered(:parsed(report)) => @parsed.row(id)?.report == report
    :answered(:rejected(reason)) => @set_aside.row(id)?.reason == reason
    :failed(..) if was.failures == 0 => @waiting.row(id)?.failures == 1
    :failed(..) => @set_aside.row(id) is not none
  }
}

spec fn State.moves_only(self, before: State, id: Int) -> Bool {
  @waiting.differs_only_at(before.waiting, id)
    and @parsed.differs_only_at(before.parsed, id)
    and @set_aside.differs_only_at(before.set_aside, id)
}

spec fn State.is_unmoved(self, before: State, id: Int) -> Bool {
  @waiting.row(id) == before.waiting.row(id) and @set_aside.row(id) == before.set_aside.row(id)
}

// `relabeled_at` goes with the source.
spec fn State.is_same_but_for_source(self, before: State, id: Int) -> Bool {
  if before.set_aside.row(id) is some(was) {
    @set_aside.row(id) is some(row) and row == SetAside { ..was, source: row.source }
  } else {
    before.waiting.row(id) is some(was)
      and @waiting.row(id) is some(row)
      and row == Waiting { ..was, source: row.source, relabeled_at: row.relabeled_at }
  }
}

spec fn State.has_room_for(self, id: Int, name: Text, quota: Int) -> Bool {
  @is_shelved(id) or @quota_used(name) + (@charge_of(id) else 0) <= quota
}

// Whether a source is isolated, and wouldn't have three failed complaints without this one.
spec fn State.needs_as_evidence(self, name: Text, id: Int) -> Bool {
  @sources.row(name)?.isolation is some(isolation)
    and not blame.has_three_failed_complaints(
      isolation.evidence.filter(attempt => attempt.id != id)
    )
}

// Just that complaint has left a source's record of failures and its report.
spec fn State.has_disowned(self, before: State, name: Text, id: Int) -> Bool {
  (@histories.row(name) else [])
      == (before.histories.row(name) else []).filter(attempt => attempt.id != id)
    and identical(
      @caused_waits.row(name) else [],
      (before.caused_waits.row(name) else []).filter(caused => caused.id != id),
    )
    and @histories.differs_only_at(before.histories, name)
    and @caused_waits.differs_only_at(before.caused_waits, name)
    and every other: Text {
      @evidence_against(other)
        == if other == name {
          before.evidence_against(name).filter(attempt => attempt.id != id)
        } else {
          before.evidence_against(other)
        }
    }
}

spec fn State.evidence_against(self, name: Text) -> [Attempt] {
  @sources.row(name)?.isolation?.evidence else []
}

// Nobody is isolated or released, and the failures on record stay as they are.
spec fn State.keeps_blame_of(self, before: State) -> Bool {
  identical(@histories, before.histories)
    and identical(@caused_waits, before.caused_waits)
    and every name: Text {
      identical(@sources.row(name)?.isolation, before.sources.row(name)?.isolation)
    }
}

// Tries on the separate worker don't count, nor do failures that other mail may have caused.
spec fn counts(worker: Worker, outcome: Outcome) -> Bool {
  worker is :pooled(_) and outcome is not :failed(_, false)
}

spec fn describes(attempt: Attempt, id: Int, worker: Worker, outcome: Outcome) -> Bool {
  attempt.id == id and worker == :pooled(attempt.worker) and match outcome {
    :answered(_) => attempt.failure is none
    :failed(failure, _) => attempt.failure == failure
  }
}

// If the attempt is a failure that makes its source the culprit, the source is isolated for the
// failures in its last 20 attempts. Otherwise it isn't isolated, and those 20 are kept.
spec fn State.has_judged(self, before: State, name: Text, attempt: Attempt) -> Bool {
  history = blame.last_twenty((before.histories.row(name) else []) + [attempt])
  failures = blame.failures_in(history)
  @histories.differs_only_at(before.histories, name)
    and if attempt.failure is not none and before.is_culprit(name, failures) {
      @sources.row(name)?.isolation is some(isolation) and isolation.evidence == failures
    } else {
      not @is_isolated(name) and @histories.row(name) is some(kept) and kept == history
    }
}

// A suspect is the culprit if it has a healthy neighbor, or no neighbor at all.
spec fn State.is_culprit(self, name: Text, failures: [Attempt]) -> Bool {
  blame.has_three_failed_complaints(failures)
    and (@has_healthy_neighbor(name, failures) or not @has_neighbor(name, failures))
}

spec fn State.has_neighbor(self, name: Text, failures: [Attempt]) -> Bool {
  any other: Text {
    other != name
      and @histories.row(other) is some(history)
      and blame.is_neighbor(history, failures)
  }
}

spec fn State.has_healthy_neighbor(self, name: Text, failures: [Attempt]) -> Bool {
  any other: Text {
    other != name and @histories.row(other) is some(history) and blame.is_healthy(history, failures)
  }
}
