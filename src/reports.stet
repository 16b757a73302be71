// What the daemon tells its operator.
import json
import unicode
import ./complaints { Range }
import ./shards { WorkerSet }
import ./state { Isolation, Parsed, Refusal, SetAside, State, Waiting }

// A list ends once it's this long, and the client asks for the rest.
const page_bytes = 256 << 10

// The lines of waiting complaints are all short, so their pages are counted in lines.
const waiting_page_size = 2000

pub fn status(saved: State, quota: Int) -> Text {
  var rows: List<List<Text>> = [
    ["SOURCE", "WORKERS", "ISOLATED", "WAITING", "PARSED", "ASIDE", "SHELVED", "QUOTA"],
  ]
  for (name, source) in saved.sources.all().to_list() {
    waiting = saved.count_waiting(name)
    parsed = saved.parsed.count_by(it => it.source, name)
    aside = saved.set_aside.count_by(it => it.source, name)
    shelved = saved.set_aside.count_by(it => it.kind, (name, true))
    isolated = if source.isolation is none { "no" } else { "yes" }
    used = percent_used(source.quota_used, quota)
    rows.push([
      name,
      worker_list(source.workers),
      isolated,
      "{waiting}",
      "{parsed}",
      "{aside}",
      "{shelved}",
      "{used}%",
    ])
  }

  unicode.format_table(rows, [:left, :left, :left, :right, :right, :right, :right, :right])
}

fn percent_used(used: Int, quota: Int) -> Int {
  if used == 0 { 0 } else if quota == 0 { 100 } else { used * 100 / quota }
}

fn worker_list(workers: WorkerSet) -> Text { workers.members().map(worker => "{worker}").join(",") }

// Says where a complaint stands, as a line of JSON.
pub fn complaint(saved: State, id: Int) -> Text {
  if saved.parsed.get(id) is some(parsed) { return parsed_line(id, parsed) }
  if saved.set_aside.get(id) is some(row) { return set_aside_line(id, row) }
  row = saved.waiting.get(id) else fail Refusal.unknown_complaint
  json.object().put("id", id).put("source", row.source).put("state", "waiting").finish() + "\n"
}

pub fn results(saved: State, after_position: Int) -> Text {
  var page = ""
  for row in saved.parsed.all_by(it => it.position).after(after_position) {
    page.add(parsed_line(row.key(), row.value()))
    if page.size >= page_bytes { break }
  }

  page
}

pub fn waiting(saved: State, source: Str, after_id: Int) -> Text {
  if not saved.sources.has(source) { fail Refusal.unknown_source }
  from = after_id.checked_add(1) else return ""
  ids = saved.first_waiting(source, Range { from, to: saved.accepted }, waiting_page_size)
  ids.map(id => waiting_line(id, saved.waiting.get(id) else panic("it was just listed"))).join("")
}

pub fn set_aside(saved: State, source: Str, after_id: Int) -> Text {
  if not saved.sources.has(source) { fail Refusal.unknown_source }
  var page = ""
  for row in saved.set_aside.all_with_key(it => it.source, source).after(after_id) {
    page.add(set_aside_line(row.key(), row.value()))
    if page.size >= page_bytes { break }
  }

  page
}

fn parsed_line(id: Int, parsed: Parsed) -> Text {
  report = json.RawJson.read_json(parsed.report) else panic("a report is checked before it's saved")
  line = json.object().put("id", id).put("source", parsed.source).put("state", "parsed")
  line.put("position", parsed.position).put("report", report).finish() + "\n"
}

fn waiting_line(id: Int, row: Waiting) -> Text {
  line = json.object().put("id", id).put("source", row.source).put("state", "waiting")
  line.put("since", "{row.since}").finish() + "\n"
}

fn set_aside_line(id: Int, row: SetAside) -> Text {
  line = json.object().put("id", id).put("source", row.source).put("state", "set_aside")
  with_reason = line.put("reason", row.reason)
  (if row.is_shelved { with_reason.put("shelved", true) } else { with_reason }).finish() + "\n"
}

// Says why each isolated source was isolated, and who else it slowed.
pub fn isolations(saved: State) -> Text {
  var sections = List<Text>()
  for (name, source) in saved.sources.all().to_list() {
    isolation = source.isolation else continue
    heading =
      "{name} was isolated at {isolation.since}, from workers {worker_list(source.workers)}."
    sections.push("{heading}\n{evidence_table(isolation)}{slowed_table(saved, name)}")
  }

  if sections.is_empty() { "No source is isolated.\n" } else { sections.join("\n") }
}

fn evidence_table(isolation: Isolation) -> Text {
  var rows: List<List<Text>> = [["  COMPLAINT", "WORKER", "THE PARSER"]]
  for attempt in isolation.evidence {
    failure = attempt.failure else panic("only failures are evidence")
    rows.push(["  {attempt.id}", "{attempt.worker}", "{failure.describe()}"])
  }

  unicode.format_table(rows, [])
}

fn slowed_table(saved: State, name: Str) -> Text {
  slowed = saved.slowed_by(name)
  if slowed.is_empty() { return "Nobody else was slowed.\n" }

  var rows: List<List<Text>> = [["  SOURCE", "SHARED WORKERS", "TIMES", "LONGEST WAIT"]]
  for victim in slowed.keys().sorted() {
    shared = worker_list(saved.source(victim).workers.shared_with(saved.source(name).workers))
    rows.push(["  {victim}", shared, "{slowed[victim].times}", "{slowed[victim].longest}"])
  }

  "It slowed:\n{unicode.format_table(rows, [])}"
}
