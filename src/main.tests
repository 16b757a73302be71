// The command line, on a simulated machine. The daemon's own scenes are in scenes/, by subject.
import server/scenarios { CommandResult, main_host, run_command, write_file }
import ./arf
import ./parser_protocol
import ./scenes/commands { column, output_of, refusal_of }
import ./scenes/fake_parser { sample_report }
import ./scenes/machine { serve, with_daemon, with_machine }

with scenarios

fn exists(name: Str) -> Bool {
  main_host().run_function(() => io.exists("./{name}") catch _ { panic("the disk works") })
}

test "the built-in parser answers each question in turn" {
  scenarios.run(main, autostart: false, () => {
    questions =
      parser_protocol.question(1, "To: x\n\n").0 + parser_protocol.question(2, arf.sample).0
    expect output_of("parse", questions.utf8_lossy())
      == "1 rejected the mail has no feedback report\n2 parsed {sample_report}\n"
    expect refusal_of("parse", "1 5\njunk").contains("cut short")
  })
}

test "a data folder and a socket can be named, and each file is a complaint" {
  with_machine(() => {
    for name in ["one", "two"] { write_file(name, "mail {name}") }
    serve("--socket other.sock --data first --workers 3")
    expect output_of("submit --socket other.sock a one two") == "accepted 1\naccepted 2\n"
    expect output_of("mail --socket other.sock 2") == "mail two"
    _ = refusal_of("status")

    serve("--data second --workers 3")
    expect column("WORKERS").is_empty()
  })
}

test "a bad size or pool is refused before anything is created" {
  bad_pool = "--workers and --per-source have to give 1 to 50,000 sets"
  (options, message) = each(
    ("--quota lots", "--quota has to be a size, such as 500M"),
    ("--memory lots", "--memory has to be a size, such as 500M"),
    ("--workers 2 --per-source 3", bad_pool),
    ("--workers 35 --per-source 4", bad_pool),
  )

  with_machine(() => {
    // The machine comes with an empty data folder.
    main_host().run_function(() => io.remove("data") catch _ { panic("the disk works") })
    expect run_command("serve {options}")
      == CommandResult { exit_code: 2, stderr: "error: {message}\n" }
    expect not exists("data") and not exists("contain.sock")

    serve("")
    expect exists("data") and exists("contain.sock")
  })
}

test "a submit stops at a file that's missing" {
  with_daemon("", () => {
    for name in ["one", "two"] { write_file(name, "mail {name}") }
    expect run_command("submit a.example one missing two") == CommandResult {
      exit_code: 1,
      stdout: "accepted 1\n",
      stderr: "error: \"missing\": no such file or folder\n",
    }

    expect refusal_of("show 2") == "error: there's no such complaint\n"
  })
}
