// Calls the daemon for the other commands.
import error
import io
import json
import net
import system
import server/listener
import ./protocol { Request }

const timeout = 60s

// A result holds a parser's report, which may repeat a name or be nested to any depth.
const any_json = json.Options { allow_duplicates: true, keep_deeper_raw: true }

// Returns the body of the daemon's reply, or fails with its message.
pub fn call(socket: Path, request: Request, mail: [u8] = []) -> List<u8> {
  opened = net.connect_at(socket)
  var connection = listener.wrap_outgoing(opened.id(), timeout)
  exchange(edit connection, request, mail) catch listener.EndReason(_) {
    fail error.other("the daemon didn't answer, but may have done what was asked")
  }
}

fn exchange(edit connection: listener.Connection, request: Request, mail: [u8]) -> List<u8> {
  connection.send(concat([request.line(), mail]))
  line = connection.read_line(protocol.max_line_bytes).utf8_lossy()
  match line.cut(' ') {
    ("ok", some(digits)) if digits.to_int() is some(size) and 0 <= size <= 1 << 40 => {
      connection.read_exact(size)
    }
    ("error", some(message)) => fail error.other("{system.unquoted_line(message)}")
    else => fail error.other("that socket isn't the daemon's")
  }
}

// Prints a list that comes in pages of JSON lines. Each page is asked for by the value that
// `field` had in the last line before it.
pub fn print_pages(socket: Path, field: Str, start: Int, request_after: fn(Int) -> Request) {
  var after = start
  loop {
    page = call(socket, request_after(after))
    last_line = page.utf8_lossy().lines().last() else return
    io.write_stdout(page)
    after = json.parse_with(last_line, any_json).at(field).int()
  }
}
