// Starts the daemon, and runs it until SIGTERM.
import error
import net
import server/config
import server/listener
import server/rules
import server/saved_state
import server/saved_state_disk
import ./parser
import ./sessions
import ./shards { Pool }
import ./state { database }
import ./workers

pub data Settings { pool: Pool, quota: Int, parser: parser.Settings }

pub fn run(socket: Path, folder: Path, settings: Settings) {
  with saved_state.Store = saved_state_disk.open_in(database, folder) {
    database.upkeep().run(() => {
      check_pool(settings.pool)
      has_listened = listener.serve(
        net.socket_at(socket),
        0,
        sessions.options,
        _ => Log.line("listening on {socket.display()}"),
        connection => sessions.handle_connection(edit connection, settings.quota),
        sessions.send_goodbye,
        background: () => workers.run(settings.pool, settings.parser),
      )
      if not has_listened { fail error.other("couldn't listen on {socket.display()}") }
    })
  }
}

fn check_pool(wanted: Pool) {
  // Only the first start writes, so later ones can still answer questions when the disk is full.
  pool = database.state().pool
    else database.change(rules.no_caller(), (saved, _) => saved.settle_pool(wanted))
  if pool != wanted {
    fail config.exit_error(
      2,
      "this data folder needs --workers {pool.workers} --per-source {pool.per_source}",
    )
  }
}
