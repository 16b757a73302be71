// The command line: `serve` is the daemon, and most other commands call it.
import cli
import io
import settings
import system
import ./builtin_parser
import ./client
import ./complaints { Range, Scope, SourceName }
import ./daemon
import ./parser
import ./sessions
import ./shards { Pool, PoolSize, SetSize }
import ./state { State }
import ./workers

// Only a worker records a try, and only the operator's command releases a source.
claim never uses State.record except [workers.save]
claim never uses State.release except [sessions.release]

// Only the operator's commands shelve a complaint, or bring it back.
claim never uses State.shelve except [sessions.shelve]
claim never uses State.unshelve except [sessions.unshelve]

// Only the operator's command changes a complaint's source.
claim never uses State.relabel except [sessions.relabel]

// Whatever reads mail is told if it's damaged, and only a worker sets it aside for that.
claim never uses State.piece_of except [state.load_mail]
claim never uses State.put_aside_damaged except [workers.save_damage]

// Parses abuse reports, and keeps one source's broken mail from stalling the others.
data Contain {
  socket: cli.File?,  // the daemon's socket (contain.sock by default)
  command: Command,
}

type Command =
  | serve(Serve)  // run the daemon
  // send files, or standard input, as complaints
  | submit(source: SourceName, files: List<cli.File>)
  | status                       // list the sources and their workers
  | report                       // say why each isolated source was isolated, and who it slowed
  | show(id: Int)                // say where a complaint stands
  | mail(id: Int)                // print a complaint as it arrived
  | results(Results)             // list the parsed complaints, in the order that they were finished
  | waiting(source: SourceName)  // list a source's complaints that are waiting
  | aside(source: SourceName)    // list a source's complaints that were set aside
  | retry(source: SourceName)    // have those wait again, unless they're shelved
  // put a source's unparsed complaints away, where they use no quota
  | shelve(source: SourceName, Shelve)
  // have shelved complaints wait again, up to half of the source's quota
  | unshelve(source: SourceName, Unshelve)
  // give an unparsed complaint to the source that it really came from
  | relabel(id: Int, source: SourceName)
  | release(source: SourceName)  // move an isolated source back to its workers
  | parse                        // be a parser process, as the daemon's workers are

data Serve {
  data: cli.File?,          // the folder for all that's saved (data by default)
  workers: PoolSize = 20,   // how many workers the sources share
  per_source: SetSize = 3,  // how many of them each source gets
  quota: Text = "1G",       // how much unparsed mail one source may have
  parser: cli.Setting?,     // a parser to run in place of the built-in one
  timeout: Timeout = 10s,   // how long a parser gets for each complaint
  memory: Text = "512M",    // how much memory each parser gets
}

data Results {
  after: Size = 0,  // the position of the last result that you have
}

data Shelve {
  from: Int?,   // the lowest number to shelve
  to: Int?,     // the highest number to shelve
  aside: Bool,  // only shelve complaints that are set aside
}

data Unshelve {
  from: Int?,  // the lowest number to bring back
  to: Int?,    // the highest number to bring back
}

type Timeout = Duration where it > 0s

Contain is cli.Cli { socket as "--socket PATH", command as "COMMAND" }

Shelve is cli.Cli { from as "--from ID", to as "--to ID" }
Unshelve is cli.Cli { from as "--from ID", to as "--to ID" }

Serve is cli.Cli {
  data as "--data FOLDER"
  quota as "--quota SIZE"
  parser as "--parser PROGRAM"
  timeout as "--timeout DURATION"
  memory as "--memory SIZE"
}

pub fn main() {
  system.private_file_modes()
  options = cli.read<Contain>("contain")
  socket: Path = options.socket?.path() else "contain.sock"
  match options.command {
    :serve(serve) => daemon.run(socket, serve.data?.path() else "data", serve.settings())
    :submit(source, files) => {
      if files.is_empty() { submit(socket, source, io.stdin()) }
      for file in files { submit(socket, source, io.reader(file.path())) }
    }
    :parse => builtin_parser.run()
    :status => io.write_stdout(client.call(socket, :status))
    :report => io.write_stdout(client.call(socket, :report))
    :show(id) => io.write_stdout(client.call(socket, :show(id)))
    :mail(id) => io.write_stdout(client.call(socket, :mail(id)))
    :results(results) => client.print_pages(socket, "position", results.after, at => :results(at))
    :waiting(source) => client.print_pages(socket, "id", 0, id => :waiting(source, id))
    :aside(source) => client.print_pages(socket, "id", 0, id => :aside(source, id))
    :retry(source) => io.write_stdout(client.call(socket, :retry(source)))
    :shelve(source, shelve) => {
      scope: Scope = if shelve.aside { :aside } else { :all }
      io.write_stdout(client.call(socket, :shelve(source, range_of(shelve.from, shelve.to), scope)))
    }
    :unshelve(source, ends) =>
      io.write_stdout(client.call(socket, :unshelve(source, range_of(ends.from, ends.to))))
    :relabel(id, source) => io.write_stdout(client.call(socket, :relabel(id, source)))
    :release(source) => io.write_stdout(client.call(socket, :release(source)))
  }
}

fn Serve.settings(self) -> daemon.Settings {
  pool = Pool.of(@workers, @per_source)
    else fail cli.invalid("contain", "--workers and --per-source have to give 1 to 50,000 sets")
  daemon.Settings {
    pool,
    quota: parse_size("--quota", @quota),
    parser: parser.Settings {
      program: @parser,
      timeout: @timeout,
      memory: parse_size("--memory", @memory),
    },
  }
}

fn parse_size(option: LogLine, text: Str) -> Int {
  settings.SizeBase.binary.parse_size(text)
    else fail cli.invalid("contain", "{option} has to be a size, such as 500M")
}

fn range_of(from: Int?, to: Int?) -> Range {
  Range { from: from else Int.min_value(), to: to else Int.max_value() }
}

fn submit(socket: Path, source: SourceName, take input: io.Reader) {
  mail = input.read_all(complaints.max_mail_bytes)
  io.write_stdout(client.call(socket, :submit(source, mail.size), mail))
}
