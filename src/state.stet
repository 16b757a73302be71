// All that the daemon saves, and every way that it changes.
import server/saved_state
import server/store
import ./complaints { Id, MailSize, SourceName }
import ./shards { Pool, WorkerSet }

pub const max_sources = 5000

// Each complaint counts for at least this much of a quota, which then limits their number too.
const min_charge = 4096

pub data Source {
  workers: WorkerSet,
  unparsed_bytes: Int = 0,  // what its unparsed complaints use of its quota
}

pub data Waiting { source: Text, since: Moment, charge: Int }

pub data WaitingIndexes { source: store.Index<Text> }

pub WaitingIndexes is store.Indexes<Int, Waiting> {
  fn add_keys(edit self, _id: Int, waiting: Waiting) { @source.add(waiting.source) }
}

pub type State {
  pub readonly pool: Pool? = none,  // The first start sets it.
  pub readonly accepted: Size = 0,
  pub readonly sources: store.Table<Text, Source> = store.Table(),
  pub readonly mail: store.Table<Int, List<u8>, store.OnDisk> = store.Table(),
  pub readonly waiting: store.Table<Int, Waiting, store.InMemory, WaitingIndexes> = store.Table(),
}

pub State is store.Tables
pub const database = saved_state.Database<State>.new()

pub State is saved_state.Stored {
  fn rules(before: State, after: State, edit tx: saved_state.Tx) {
    keeps_workers = after.sources.all_changes(before.sources, (_, was, now) => {
      was is none or was?.workers == now?.workers
    })

    tx.guard_rule("a source keeps its workers", keeps_workers)
  }
}

pub table Refusal  | message: Str {
  too_many_sources | "there are too many sources to add another"
  over_quota       | "this source has too much unparsed mail"
}

// Returns the pool that the sources' sets come from, which is `wanted` only at the first start.
pub fn State.settle_pool(edit self, wanted: Pool) -> Pool {
  pool = @pool else wanted
  @pool = pool
  pool
}

// Takes in a complaint, and assigns its source some workers if it's new. `quota` limits each
// source's unparsed mail, so that one flood can't fill the disk for everyone.
pub fn State.accept(edit self, name: SourceName, mail: [u8], quota: Int, now: Moment) -> Id {
  require mail.size <= complaints.max_mail_bytes

  var source = @sources.get(name) else @new_source()
  charge = max(mail.size, min_charge)
  if source.unparsed_bytes + charge > quota { fail Refusal.over_quota }

  id = @accepted + 1
  source.unparsed_bytes += charge
  @accepted = id
  @sources.put(name, source)
  @mail.insert(id, mail)
  @waiting.insert(id, Waiting { source: name, since: now, charge })
  id
}

fn State.new_source(self) -> Source {
  if @sources.size() >= max_sources { fail Refusal.too_many_sources }
  pool = @pool else panic("the pool is settled before any complaint is accepted")
  Source { workers: pool.choose(@sources.all().values().map(source => source.workers)) }
}
