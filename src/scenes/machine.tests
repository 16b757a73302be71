// Starts the real daemon on a simulated machine, for the scenes.
import server/scenarios { current_failure, kill, remove_file, start, wait, write_file }
import ../main
import ./fake_parser { fragile_parser }

pub const one_worker = "--workers 1 --per-source 1"
pub const two_apart = "--workers 2 --per-source 1"
pub const two_shared = "--workers 2 --per-source 2"
pub const three_pairs = "--workers 3 --per-source 2"
pub const three_shared = "--workers 3 --per-source 3"

// Starts the daemon, or restarts it with other options. `start([])` restarts it with the same ones.
pub fn serve(options: Str) { start("serve {options}".words().map(word => copy word)) }

// Runs a scene that begins with no daemon.
pub fn with_machine(scene: fn()) {
  scenarios.run(main.main, autostart: false, other_programs: _ => fragile_parser(), scene)
}

pub fn with_daemon(options: Str, scene: fn()) {
  with_machine(() => {
    serve(options)
    scene()
  })
}

// Runs a daemon whose parser fails the sample, so that everything stays waiting.
pub fn with_broken_parser(options: Str, scene: fn()) {
  with_daemon(options, () => {
    write_file("broken", "")
    start([])
    scene()
  })
}

pub fn restart_with_working_parser() {
  kill()
  remove_file("broken")
  start([])
  wait(1s)
}

// Runs a daemon whose parsers take 2 s to start, from when they're ready.
pub fn with_sluggish_parser(pool: Str, scene: fn()) {
  with_daemon("{pool} --timeout 5s", () => {
    write_file("sluggish", "")
    start([])
    wait(3s)
    scene()
  })
}

pub fn times_logged(since: scenarios.Checkpoint, text: Str) -> Int {
  since.log_lines().count(line => line.contains(text))
}

// The daemon only ends badly if the simulation kills it, or if syncs fail as its store opens.
pub fn check_exits(since: scenarios.Checkpoint) {
  store_did_not_open = since.log_lines().any(line => {
    line.starts_with("error: ")
      and (line.contains("it can't be saved now") or line.contains("the journal can't be opened"))
  })

  for code in since.exit_codes() {
    expect code == 0
      or (code == 137 and current_failure() is some(:process_crash(_)))
      or (code == 1 and store_did_not_open)
  }
}
