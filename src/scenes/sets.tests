// Which workers each source gets, and that it keeps them.
import tasks
import server/scenarios { kill, power_loss, run_command, start }
import ../complaints { SourceName }
import ./commands { column, output_of, send, try_to_send }
import ./machine { three_pairs, with_daemon }

with scenarios

test "each source gets its own workers, and keeps them through a kill and a power cut" {
  with_daemon("--workers 4 --per-source 2", () => {
    expect output_of("submit b.example", "mail") == "accepted 1\n"
    expect output_of("submit a.example", "mail") == "accepted 2\n"
    kill()
    start([])
    expect output_of("submit B.Example", "mail") == "accepted 3\n"
    expect output_of("submit c.example", "mail") == "accepted 4\n"
    power_loss()
    start([])
    expect column("WORKERS").entry_list().map(row => "{row.key} {row.value}")
      == ["a.example 2,3", "b.example 0,1", "c.example 0,2"]
  })
}

test "sources that arrive together get different sets" {
  with_daemon(three_pairs, () => {
    simulate(only: [], () => tasks.each_index(3, i => send("source-{i}", "mail")))
    expect column("WORKERS").values().sorted() == ["0,1", "0,2", "1,2"]
  })
}

test "a data folder keeps its pool" {
  with_daemon("--workers 4 --per-source 2", () => {
    kill()
    pool = each("--workers 5 --per-source 2", "--workers 4 --per-source 3")
    result = run_command("serve {pool}")
    expect result.exit_code == 2 and result.stderr.contains("needs --workers 4 --per-source 2")
  })
}

test "by default, a source gets 3 of 20 workers" {
  with_daemon("", () => {
    kill()
    expect run_command("serve --workers 4").stderr.contains("needs --workers 20 --per-source 3")
  })
}

test "whatever fails, a source that was told of its complaint keeps a set of its own" {
  with_daemon(three_pairs, () => {
    send("old", "junk")
    names: List<SourceName> = ["a", "b"]
    accepted = simulate(() => tasks.map_index(2, i => try_to_send(names[i], "junk")))
    sets = column("WORKERS")
    expect sets["old"] == "0,1" and Set.of(sets.values()).size == sets.size
    for i, name in names { expect sets.has(name) or not accepted[i] }

    // In the other order, they'd get each other's sets if those had been forgotten.
    for name in names.reversed() { send(name, "junk") }
    power_loss()
    start([])
    later = column("WORKERS")
    expect later.values().sorted() == ["0,1", "0,2", "1,2"]
    expect sets.all((name, set) => later[name] == set)
  })
}
