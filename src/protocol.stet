// What clients and the daemon say to each other. A request is one line, which for `submit` is
// followed by the mail. The reply is `ok SIZE` and then that many bytes, or one `error` line.
import ./complaints { MailSize, Range, Scope, SourceName, source_name }

pub const max_line_bytes = 1024

pub type Request =
  | submit(source: SourceName, size: MailSize)
  | status
  | report
  | show(id: Int)
  | mail(id: Int)
  | results(after_position: Int)
  | waiting(source: SourceName, after_id: Int)
  | aside(source: SourceName, after_id: Int)
  | retry(source: SourceName)
  | shelve(source: SourceName, range: Range, scope: Scope)
  | unshelve(source: SourceName, range: Range)
  | relabel(id: Int, source: SourceName)
  | release(source: SourceName)

pub type Reply = ok(List<u8>) | error(Text)

pub fn Request.line(self) -> Text {
  match self {
    :submit(source, size) => "submit {source} {size}\n"
    :status => "status\n"
    :report => "report\n"
    :show(id) => "show {id}\n"
    :mail(id) => "mail {id}\n"
    :results(after) => "results {after}\n"
    :waiting(source, after) => "waiting {source} {after}\n"
    :aside(source, after) => "aside {source} {after}\n"
    :retry(source) => "retry {source}\n"
    :shelve(source, range, scope) => "shelve {source} {range.from} {range.to} {scope.name}\n"
    :unshelve(source, range) => "unshelve {source} {range.from} {range.to}\n"
    :relabel(id, source) => "relabel {id} {source}\n"
    :release(source) => "release {source}\n"
  }
}

pub fn Request.parse(line: [u8]) -> Request? {
  match (try line.utf8()).words().list() {
    ["submit", source, size] => :submit(try source_name(source), try MailSize.of(try size.to_int()))
    ["status"] => :status
    ["report"] => :report
    ["show", id] => :show(try id.to_int())
    ["mail", id] => :mail(try id.to_int())
    ["results", after] => :results(try after.to_int())
    ["waiting", source, after] => :waiting(try source_name(source), try after.to_int())
    ["aside", source, after] => :aside(try source_name(source), try after.to_int())
    ["retry", source] => :retry(try source_name(source))
    ["shelve", source, from, to, scope] =>
      :shelve(try source_name(source), try parse_range(from, to), try Scope.from_name(scope))
    ["unshelve", source, from, to] => :unshelve(try source_name(source), try parse_range(from, to))
    ["relabel", id, source] => :relabel(try id.to_int(), try source_name(source))
    ["release", source] => :release(try source_name(source))
    else => none
  }
}

fn parse_range(from: Str, to: Str) -> Range? {
  Range { from: try from.to_int(), to: try to.to_int() }
}

pub fn Reply.bytes(self) -> List<u8> {
  match self {
    :ok(body) => concat(["ok {body.size}\n", body])
    :error(message) => concat(["error {message}\n"])
  }
}
