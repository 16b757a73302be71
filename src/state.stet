// All that the daemon saves. The parts have every way that it changes, by subject.
part state/intake, state/judging, state/mail, state/quota, state/rules, state/waits

import error
import server/saved_state
import server/store
import ./blame { Attempt }
import ./complaints { Id, MailSize, Range, SourceName }
import ./parser { Failure }
import ./parser_protocol { Answer }
import ./shards { Pool, Worker, WorkerNumber, WorkerSet }

pub data Source {
  workers: WorkerSet,
  unparsed_bytes: Int = 0,  // what its unparsed complaints use of its quota
  isolation: Isolation? = none,
  releases: Int = 0,  // how often it has been released
  losses: Int = 0,    // how often a complaint has been relabeled away from it
  released_at: Moment? = none,
}

// `evidence` is the failures that a source was isolated for.
pub data Isolation { since: Moment, evidence: List<Attempt> }

pub fn Source.uses(self, worker: Worker) -> Bool {
  match worker {
    :pooled(number) => @isolation is none and @workers.has(number)
    :separate => @isolation is not none
  }
}

pub data Waiting {
  source: Text,
  since: Moment,
  charge: Int,
  failures: Size = 0,
  shelvings: Int = 0,  // how often it has been shelved
  is_brought_back: Bool = false,
  relabeled_at: Moment? = none,  // if that has happened during this wait
}

// Returns when the complaint began to wait for the source that it has now.
pub fn Waiting.joined_at(self) -> Moment { @relabeled_at else @since }

// `position` counts the parsed complaints from 1, in the order that they were finished.
pub data Parsed { source: Text, position: Int, report: Text }

// A shelved complaint keeps its `charge` for when it's brought back, but uses no quota meanwhile.
pub data SetAside {
  source: Text,
  charge: Int,
  reason: Text,
  is_shelved: Bool = false,
  shelvings: Int = 0,
}

// `kind` is the source, and whether the complaint was brought back.
pub data WaitingIndexes { kind: store.Index<(Text, Bool)> }

pub WaitingIndexes is store.Indexes<Int, Waiting> {
  fn add_keys(edit self, _id: Int, waiting: Waiting) {
    @kind.add((waiting.source, waiting.is_brought_back))
  }
}

pub data ParsedIndexes { source: store.Index<Text>, position: store.Index<Int> }

pub ParsedIndexes is store.Indexes<Int, Parsed> {
  fn add_keys(edit self, _id: Int, parsed: Parsed) {
    @source.add(parsed.source)
    @position.add(parsed.position)
  }
}

// `kind` is the source, and whether the complaint is shelved.
pub data SetAsideIndexes { source: store.Index<Text>, kind: store.Index<(Text, Bool)> }

pub SetAsideIndexes is store.Indexes<Int, SetAside> {
  fn add_keys(edit self, _id: Int, set_aside: SetAside) {
    @source.add(set_aside.source)
    @kind.add((set_aside.source, set_aside.is_shelved))
  }
}

// Each accepted complaint is in one of `waiting`, `parsed` and `set_aside`. `mail` has its bytes,
// by its id and their offset.
pub type State {
  pub readonly pool: Pool? = none,  // The first start sets it.
  pub readonly accepted: Size = 0,
  pub readonly attempts: Size = 0,
  pub readonly sources: store.Table<Text, Source> = store.Table(),
  pub readonly histories: store.Table<Text, List<Attempt>> = store.Table(),  // of pooled sources
  pub readonly stalls: store.Table<Text, List<Stall>, store.OnDisk> = store.Table(),
  pub readonly mail: store.Table<(Int, Int), List<u8>, store.OnDisk> = store.Table(),
  pub readonly waiting: store.Table<Int, Waiting, store.InMemory, WaitingIndexes> = store.Table(),
  pub readonly parsed: store.Table<Int, Parsed, store.OnDisk, ParsedIndexes> = store.Table(),
  pub readonly set_aside: store.Table<Int, SetAside, store.OnDisk, SetAsideIndexes> = store.Table(),
}

pub fn State.new() -> State { State {} }

pub State is store.Tables
pub const database = saved_state.Database<State>.new()

pub table Refusal   | message: Str {
  too_many_sources  | "there are too many sources to add another"
  over_quota        | "this source has too much unparsed mail"
  unknown_source    | "there's no such source"
  unknown_complaint | "there's no such complaint"
  already_parsed    | "that complaint is already parsed"
  needed_evidence   | "that complaint's source is isolated for it, so release the source first"
  not_isolated      | "that source isn't isolated"
  backward_range    | "--from is above --to"
  damaged_mail      | "the saved mail is damaged"
}

pub fn State.source(self, name: Str) -> Source {
  @sources.get(name) else panic("a complaint's source is never removed")
}

pub fn State.find_source(self, id: Int) -> Text? {
  claim result == @source_of(id)

  @waiting.get(id)?.source else @set_aside.get(id)?.source else @parsed.get(id)?.source
}

// Returns the first source after `name` that has a complaint waiting.
pub fn State.next_waiting_source(self, name: Str) -> Text? {
  claim if result is some(next) { next > name }
  claim every id: Int {
    if @waiting.row(id) is some(row) and row.source > name {
      result is some(next) and next <= row.source
    }
  }

  @waiting.all_by(it => it.kind).after(name).limit(1).values().first()?.source
}

pub fn State.count_waiting(self, name: Str) -> Int {
  @waiting.all_by(it => it.kind).under(name).count()
}

// Returns the lowest `count` ids of a source's waiting complaints in a range, of either kind.
pub fn State.first_waiting(self, name: Str, range: Range, count: Size) -> List<Int> {
  ids = [false, true].flat_map(is_brought_back => {
    rows = @waiting.all_with_key(it => it.kind, (name, is_brought_back))
    rows.from(range.from).through(range.to).limit(count).keys()
  })

  ids.sorted().first_items(count)
}

fn State.put_aside(edit self, id: Int, waiting: Waiting, reason: Str) {
  @waiting.remove(id)
  @set_aside.insert(id, SetAside {
    source: waiting.source,
    charge: waiting.charge,
    reason,
    shelvings: waiting.shelvings,
  })
}

// Has a complaint that was set aside wait again, as if it had just arrived, unless it's shelved.
pub fn State.retry(edit self, id: Int, now: Moment) {
  claim if (old @set_aside).row(id) is none or (old self).is_shelved(id) {
    identical(self, old self)
  } else {
    @waiting.row(id) is some(again) and again.failures == 0 and again.since == now
  }

  claim @moves_only(old self, id) and @keeps_sources_of(old self)

  row = @set_aside.get(id) else return
  if row.is_shelved { return }
  @wait_again(id, row, now)
}

pub fn State.retry_each(edit self, ids: [Int], now: Moment) {
  claim @keeps_sources_of(old self)

  for id in ids {
    invariant if (old self).accounts_for_all() { @accounts_for_all() and @keeps_shelf_of(old self) }
    invariant @keeps_sources_of(old self)
    invariant every other: Int {
      @set_aside.row(other) is none or @is_unmoved(old self, other)
    }

    @retry(id, now)
  }
}

fn State.wait_again(edit self, id: Int, row: SetAside, now: Moment) {
  @set_aside.remove(id)
  @waiting.insert(id, Waiting {
    source: row.source,
    since: now,
    charge: row.charge,
    shelvings: row.shelvings,
    is_brought_back: row.is_shelved,
  })
}

// Shelves a complaint, unless it's parsed or already shelved.
pub fn State.shelve(edit self, id: Int) {
  claim if (old @waiting).row(id) is not none {
    @is_shelved(id) and @set_aside.row(id)?.reason == "shelved by the operator"
  } else if (old @set_aside).row(id) is some(was) and not was.is_shelved {
    @is_shelved(id) and @set_aside.row(id)?.reason == was.reason
  } else {
    identical(self, old self)
  }

  claim @moves_only(old self, id) and @keeps_sources_of(old self)
  claim @keeps_blame_of(old self)

  if @waiting.get(id) is some(waiting) { @put_aside(id, waiting, "shelved by the operator") }
  row = @set_aside.get(id) else return
  if row.is_shelved { return }
  @charge(row.source, -row.charge)
  @set_aside.put(id, SetAside { ..row, is_shelved: true, shelvings: row.shelvings + 1 })
}

pub fn State.shelve_each(edit self, ids: [Int]) {
  claim @keeps_sources_of(old self)

  for id in ids {
    invariant if (old self).accounts_for_all() { @accounts_for_all() and @keeps_shelf_of(old self) }
    invariant @keeps_sources_of(old self)
    invariant every other: Int { @is_shelved(other) or @is_unmoved(old self, other) }

    @shelve(id)
  }
}

// Has a shelved complaint wait again. Returns false if there's no such complaint, or if it would
// take its source past half of `quota`, since the rest is for new mail.
pub fn State.unshelve(edit self, id: Int, quota: Int, now: Moment) -> Bool {
  claim result
    == ((old @set_aside).row(id) is some(was)
      and was.is_shelved
      and 2 * ((old self).quota_used(was.source) + was.charge) <= quota)

  claim if result {
    @waiting.row(id) is some(again)
      and again.is_brought_back
      and again.failures == 0
      and again.since == now
  } else {
    identical(self, old self)
  }

  // Old mail never locks out new: half of the quota is still free.
  claim if result {
    @waiting.row(id) is some(again) and 2 * (quota - @quota_used(again.source)) >= quota
  }

  claim @moves_only(old self, id) and @keeps_sources_of(old self)
  claim @keeps_blame_of(old self)

  row = @set_aside.get(id) else return false
  if not row.is_shelved or 2 * (@source(row.source).unparsed_bytes + row.charge) > quota {
    return false
  }

  @charge(row.source, row.charge)
  @wait_again(id, row, now)
  true
}

// Stops at the first complaint that isn't brought back, and returns how many were.
pub fn State.unshelve_each(edit self, ids: [Int], quota: Int, now: Moment) -> Int {
  claim @keeps_sources_of(old self)

  for count, id in ids {
    invariant if (old self).accounts_for_all() { @accounts_for_all() and @keeps_shelf_of(old self) }
    invariant @keeps_sources_of(old self)
    invariant every other: Int { not @is_shelved(other) or @is_unmoved(old self, other) }

    if not @unshelve(id, quota, now) { return count }
  }

  ids.size
}

pub fn State.count_shelved(self, name: Str, range: Range) -> Int {
  @set_aside.all_with_key(it => it.kind, (name, true)).from(range.from).through(range.to).count()
}

// Makes a waiting or set-aside complaint another source's, and returns the source that it had.
pub fn State.relabel(edit self, id: Int, name: SourceName, quota: Int, now: Moment) -> Text {
  // It's refused for the first of these reasons and for no other, and a refusal changes nothing.
  spec had = (old self).source_of(id) else ""
  claim if (old self).is_valid() {
    if (old self).source_of(id) is none {
      fails :unknown_complaint
    } else if (old @sources).row(name) is none {
      fails :unknown_source
    } else if (old @parsed).row(id) is not none {
      fails :already_parsed
    } else if had != name and not (old self).has_room_for(id, name, quota) {
      fails :over_quota
    } else if had != name and (old self).needs_as_evidence(had, id) {
      fails :needed_evidence
    } else {
      succeeds and result == had
    }
  }

  claim if fails or had == name { identical(self, old self) }

  // Only its source changes, and no other complaint does.
  claim if succeeds {
    @source_of(id) == name and @is_same_but_for_source(old self, id)
  }

  claim @moves_only(old self, id)

  // It never pushes a source past its quota, and neither isolates nor releases one.
  claim if (old self).is_valid() { @quota_used(name) <= max((old self).quota_used(name), quota) }
  claim every other: Text { @is_isolated(other) == (old self).is_isolated(other) }

  // The old source is no longer blamed for it, and nobody else's record changes.
  claim if succeeds and had != name and (old self).is_valid() { @has_disowned(old self, had, id) }

  // `State.rules` asks this of every change, but its proof is only quick here.
  claim if (old self).is_valid() { @is_valid() }

  if not (1 <= id <= @accepted) { fail Refusal.unknown_complaint }
  source = @sources.get(name) else fail Refusal.unknown_source
  (former, share) = @share_of(id) else fail Refusal.already_parsed
  if former == name { return former }
  if share is some(bytes) and source.unparsed_bytes + bytes > quota { fail Refusal.over_quota }

  @disown(former, id)
  if share is some(bytes) {
    @charge(former, -bytes)
    @charge(name, bytes)
  }

  if @waiting.get(id) is some(row) {
    @waiting.put(id, Waiting { ..row, source: name, relabeled_at: now })
  } else if @set_aside.get(id) is some(row) {
    @set_aside.put(id, SetAside { ..row, source: name })
  }

  former
}

// Takes a complaint off the record and the report of a source that's losing it. Only the operator
// releases a source, so this is refused if one would stay isolated without enough failures of its
// own.
fn State.disown(edit self, name: Str, id: Int) {
  claim if fails { fails :needed_evidence and identical(self, old self) }
  claim if (old self).blames_fairly() {
    fails == (old self).needs_as_evidence(name, id)
      and if succeeds { @has_disowned(old self, name, id) and @blames_fairly() }
  }

  claim identical(self, State {
    ..old self,
    sources: @sources,
    histories: @histories,
    stalls: @stalls,
  })

  var source = @source(name)
  if edit source.isolation is some(isolation) {
    isolation.evidence = blame.without(isolation.evidence, id)
    if blame.suspicious_failures(isolation.evidence) is none { fail Refusal.needed_evidence }
  }

  source.losses += 1
  @sources.put(name, source)
  if @histories.get(name) is some(history) { @histories.put(name, blame.without(history, id)) }
  if @stalls.get(name) is some(stalls) { @stalls.put(name, stalls.filter(stall => stall.id != id)) }
}

// Returns an unparsed complaint's source, and how much of its quota that uses unless it's shelved.
fn State.share_of(self, id: Int) -> (Text, Int?)? {
  if @waiting.get(id) is some(row) { return (row.source, row.charge) }
  row = try @set_aside.get(id)
  (row.source, if row.is_shelved { none } else { row.charge })
}
