// What clients and the daemon say to each other. A request is one line, which for `submit` is
// followed by the mail. The reply is `ok SIZE` and then that many bytes, or one `error` line.
import ./complaints { MailSize, SourceName, source_name }

pub const max_line_bytes = 1024

pub type Request = submit(source: SourceName, size: MailSize) | status

pub type Reply = ok(List<u8>) | error(Text)

pub fn Request.line(self) -> Text {
  match self {
    :submit(source, size) => "submit {source} {size}\n"
    :status => "status\n"
  }
}

pub fn Request.parse(line: [u8]) -> Request? {
  match (try line.utf8()).words().list() {
    ["submit", source, size] => :submit(try source_name(source), try MailSize.of(try size.to_int()))
    ["status"] => :status
    else => none
  }
}

pub fn Reply.bytes(self) -> List<u8> {
  match self {
    :ok(body) => concat(["ok {body.size}\n", body])
    :error(message) => concat(["error {message}\n"])
  }
}
