// What the daemon tells its operator.
import unicode
import ./shards { WorkerSet }
import ./state { State }

pub fn status(saved: State) -> Text {
  var rows: List<List<Text>> = [["SOURCE", "WORKERS", "WAITING", "PARSED", "ASIDE"]]
  for (name, source) in saved.sources.all().to_list() {
    waiting = saved.waiting.count_by(it => it.source, name)
    parsed = saved.parsed.count_by(it => it.source, name)
    set_aside = saved.set_aside.count_by(it => it.source, name)
    rows.push([name, worker_list(source.workers), "{waiting}", "{parsed}", "{set_aside}"])
  }

  unicode.format_table(rows, [:left, :left, :right, :right, :right])
}

fn worker_list(workers: WorkerSet) -> Text { workers.members().map(worker => "{worker}").join(",") }
