// All that the daemon saves. The parts have every way that it changes, by subject.
part state/intake
part state/judging
part state/mail
part state/quota
part state/relabeling
part state/retrying
part state/rules
part state/shelving
part state/waits

import error
import server/saved_state
import server/store
import ./blame { Attempt }
import ./complaints { Id, MailSize, Range, SourceName }
import ./parser { Failure }
import ./parser_protocol { Answer }
import ./shards { Pool, Worker, WorkerNumber, WorkerSet }

pub data Source {
  workers: WorkerSet,
  quota_used: Int = 0,  // the charges of its waiting and set-aside complaints, but no shelved ones
  isolation: Isolation? = none,
  releases: Int = 0,  // how often it has been released
  losses: Int = 0,    // how often a complaint has been relabeled away from it
  released_at: Moment? = none,
}

// Data folders have this field under its older name.
pub Source is store.Row { quota_used as "unparsed_bytes" }

// `evidence` is the failures that a source was isolated for.
pub data Isolation { since: Moment, evidence: List<Attempt> }

pub fn Source.uses(self, worker: Worker) -> Bool {
  match worker {
    :pooled(number) => @isolation is none and @workers.has(number)
    :separate => @isolation is not none
  }
}

pub data Waiting {
  source: Text,
  since: Moment,
  charge: Int,
  failures: Size = 0,
  shelvings: Int = 0,  // how often it has been shelved
  is_brought_back: Bool = false,
  relabeled_at: Moment? = none,  // if that has happened during this wait
}

// Returns when the complaint began to wait for the source that it has now.
pub fn Waiting.joined_at(self) -> Moment { @relabeled_at else @since }

// `position` counts the parsed complaints from 1, in the order that they were finished.
pub data Parsed { source: Text, position: Int, report: Text }

// A shelved complaint keeps its `charge` for when it's brought back, but uses no quota meanwhile.
pub data SetAside {
  source: Text,
  charge: Int,
  reason: Text,
  is_shelved: Bool = false,
  shelvings: Int = 0,
}

// `kind` is the source, and whether the complaint was brought back.
pub data WaitingIndexes { kind: store.Index<(Text, Bool)> }

pub WaitingIndexes is store.Indexes<Int, Waiting> {
  fn add_keys(edit self, _id: Int, waiting: Waiting) {
    @kind.add((waiting.source, waiting.is_brought_back))
  }
}

pub data ParsedIndexes { source: store.Index<Text>, position: store.Index<Int> }

pub ParsedIndexes is store.Indexes<Int, Parsed> {
  fn add_keys(edit self, _id: Int, parsed: Parsed) {
    @source.add(parsed.source)
    @position.add(parsed.position)
  }
}

// `kind` is the source, and whether the complaint is shelved.
pub data SetAsideIndexes { source: store.Index<Text>, kind: store.Index<(Text, Bool)> }

pub SetAsideIndexes is store.Indexes<Int, SetAside> {
  fn add_keys(edit self, _id: Int, set_aside: SetAside) {
    @source.add(set_aside.source)
    @kind.add((set_aside.source, set_aside.is_shelved))
  }
}

// Each accepted complaint is in one of `waiting`, `parsed` and `set_aside`. `mail` has its bytes,
// by its id and their offset.
pub type State {
  pub readonly pool: Pool? = none,  // The first start sets it.
  pub readonly accepted: Size = 0,
  pub readonly attempts: Size = 0,
  pub readonly sources: store.Table<Text, Source> = store.Table(),
  pub readonly histories: store.Table<Text, List<Attempt>> = store.Table(),  // of pooled sources
  pub readonly caused_waits: store.Table<Text, List<CausedWaits>, store.OnDisk> = store.Table(),
  pub readonly mail: store.Table<(Int, Int), List<u8>, store.OnDisk> = store.Table(),
  pub readonly waiting: store.Table<Int, Waiting, store.InMemory, WaitingIndexes> = store.Table(),
  pub readonly parsed: store.Table<Int, Parsed, store.OnDisk, ParsedIndexes> = store.Table(),
  pub readonly set_aside: store.Table<Int, SetAside, store.OnDisk, SetAsideIndexes> = store.Table(),
}

pub fn State.new() -> State { State {} }

// Data folders have this table under its older name.
pub State is store.Tables { caused_waits as "stalls" }

pub const database = saved_state.Database<State>.new()

pub table Refusal   | message: Str {
  too_many_sources  | "there are too many sources to add another"
  over_quota        | "this source has too much unparsed mail"
  unknown_source    | "there's no such source"
  unknown_complaint | "there's no such complaint"
  already_parsed    | "that complaint is already parsed"
  needed_evidence   | "that complaint's source is isolated for it, so release the source first"
  not_isolated      | "that source isn't isolated"
  backward_range    | "--from is above --to"
  damaged_mail      | "the saved mail is damaged"
}

pub fn State.source(self, name: Str) -> Source {
  @sources.get(name) else panic("a complaint's source is never removed")
}

pub fn State.find_source(self, id: Int) -> Text? {
  claim result == @source_of(id)

  @waiting.get(id)?.source else @set_aside.get(id)?.source else @parsed.get(id)?.source
}

// Returns the first source after `name` that has a complaint waiting.
pub fn State.next_waiting_source(self, name: Str) -> Text? {
  claim if result is some(next) { next > name }
  claim every id: Int {
    if @waiting.row(id) is some(row) and row.source > name {
      result is some(next) and next <= row.source
    }
  }

  @waiting.all_by(it => it.kind).after(name).limit(1).values().first()?.source
}

pub fn State.count_waiting(self, name: Str) -> Int {
  @waiting.all_by(it => it.kind).under(name).count()
}

// Returns the lowest `count` ids of a source's waiting complaints in a range, of either kind.
pub fn State.first_waiting(self, name: Str, range: Range, count: Size) -> List<Int> {
  ids = [false, true].flat_map(is_brought_back => {
    rows = @waiting.all_with_key(it => it.kind, (name, is_brought_back))
    rows.from(range.from).through(range.to).limit(count).keys()
  })

  ids.sorted().first_items(count)
}
