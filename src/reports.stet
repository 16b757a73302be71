// What the daemon tells its operator.
import json
import unicode
import ./shards { WorkerSet }
import ./state { Parsed, Refusal, SetAside, State }

// A list ends once it's this long, and the client asks for the rest.
const page_bytes = 256 << 10

pub fn status(saved: State) -> Text {
  var rows: List<List<Text>> = [["SOURCE", "WORKERS", "ISOLATED", "WAITING", "PARSED", "ASIDE"]]
  for (name, source) in saved.sources.all().to_list() {
    waiting = saved.waiting.count_by(it => it.source, name)
    parsed = saved.parsed.count_by(it => it.source, name)
    aside = saved.set_aside.count_by(it => it.source, name)
    isolated = if source.isolation is none { "no" } else { "yes" }
    rows.push([name, worker_list(source.workers), isolated, "{waiting}", "{parsed}", "{aside}"])
  }

  unicode.format_table(rows, [:left, :left, :left, :right, :right, :right])
}

fn worker_list(workers: WorkerSet) -> Text { workers.members().map(worker => "{worker}").join(",") }

// Says where a complaint stands, as a line of JSON.
pub fn complaint(saved: State, id: Int) -> Text {
  if saved.parsed.get(id) is some(parsed) { return parsed_line(id, parsed) }
  if saved.set_aside.get(id) is some(row) { return set_aside_line(id, row) }
  waiting = saved.waiting.get(id) else fail Refusal.unknown_complaint
  json.object().put("id", id).put("source", waiting.source).put("state", "waiting").finish() + "\n"
}

pub fn results(saved: State, after_position: Int) -> Text {
  var page = ""
  for row in saved.parsed.all_by(it => it.position).after(after_position) {
    page.add(parsed_line(row.key(), row.value()))
    if page.size >= page_bytes { break }
  }

  page
}

pub fn set_aside(saved: State, source: Str, after_id: Int) -> Text {
  if not saved.sources.has(source) { fail Refusal.unknown_source }
  var page = ""
  for row in saved.set_aside.all_with_key(it => it.source, source).after(after_id) {
    page.add(set_aside_line(row.key(), row.value()))
    if page.size >= page_bytes { break }
  }

  page
}

fn parsed_line(id: Int, parsed: Parsed) -> Text {
  report = json.RawJson.read_json(parsed.report) else panic("a report is checked before it's saved")
  line = json.object().put("id", id).put("source", parsed.source).put("state", "parsed")
  line.put("position", parsed.position).put("report", report).finish() + "\n"
}

fn set_aside_line(id: Int, row: SetAside) -> Text {
  line = json.object().put("id", id).put("source", row.source).put("state", "set_aside")
  line.put("reason", row.reason).finish() + "\n"
}
