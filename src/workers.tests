import io
import server/saved_state
import server/saved_state_disk
import server/scenarios { run_command }
import ./arf
import ./builtin_parser

// Accepts a complaint as a session that's stopped before its wake would, and prints how many are
// parsed 11 s later.
fn accept_without_waking() {
  pool = Pool { workers: 1, per_source: 1 }
  with saved_state.Store = saved_state_disk.open_in(database, "data") {
    _ = database.change(rules.no_caller(), (saved, _) => saved.settle_pool(pool))
    _ = tasks.race(
      () => {
        _ = tasks.sleep(1s)
        _ = database.change(rules.no_caller(), (saved, tx) => {
          saved.accept("a", arf.sample, 1 << 20, tx.now)
        })

        _ = tasks.sleep(11s)
      },
      () => run(pool, parser.Settings { program: none, timeout: 10s, memory: 1 << 30 }),
    )

    Console.print("{database.state().parsed.size()}")
  }
}

test "an idle worker finds a complaint within 10 s, even if nobody wakes it" with scenarios {
  scenarios.run(
    () => exit_code_of(accept_without_waking),
    autostart: false,
    other_programs: _ => exit_code_of(builtin_parser.run),
    () => { expect run_command("").stdout == "1\n" },
  )
}

// The first run accepts a complaint. A later one has a disk that's too slow to give its mail.
fn read_from_slow_disk() {
  is_first = not io.exists("data/store")
  var opened = saved_state_disk.open_in(database, "data")
  if not is_first { opened.fail_reads("\u{1}") }  // This is in the key of complaint 1's rows.
  with saved_state.Store = edit opened {
    if is_first {
      _ = database.change(rules.no_caller(), (saved, tx) => {
        _ = saved.settle_pool(Pool { workers: 1, per_source: 1 })
        saved.accept("a", arf.sample, 1 << 20, tx.now)
      })
    }

    Console.print((if mail_of(1) is :damaged { "damaged" } else { "read" }) catch _ { "failed" })
  }
}

test "mail that can't be read for now isn't taken to be damaged" with scenarios {
  scenarios.run(() => exit_code_of(read_from_slow_disk), autostart: false, () => {
    expect run_command("").stdout == "read\n"
    expect run_command("").stdout == "failed\n"
  })
}

fn exit_code_of<E>(program: fn() fails E) -> u8 {
  program() catch _ { return 1 }
  0
}
