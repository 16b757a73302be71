// The command line, on a simulated machine. The daemon's own scenes are in scenes/, by subject.
import server/scenarios { write_file }
import ./arf
import ./parser_protocol
import ./scenes/commands { column, output_of, refusal_of }
import ./scenes/fake_parser { sample_report }
import ./scenes/machine { serve, with_machine }

with scenarios

test "the built-in parser answers each question in turn" {
  scenarios.run(main, autostart: false, () => {
    questions =
      parser_protocol.question(1, "To: x\n\n").0 + parser_protocol.question(2, arf.sample).0
    expect output_of("parse", questions.utf8_lossy())
      == "1 rejected the mail has no feedback report\n2 parsed {sample_report}\n"
    expect refusal_of("parse", "1 5\njunk").contains("cut short")
  })
}

test "a data folder and a socket can be named, and each file is a complaint" {
  with_machine(() => {
    for name in ["one", "two"] { write_file(name, "mail {name}") }
    serve("--socket other.sock --data first --workers 3")
    expect output_of("submit --socket other.sock a one two") == "accepted 1\naccepted 2\n"
    expect output_of("mail --socket other.sock 2") == "mail two"
    _ = refusal_of("status")

    serve("--data second --workers 3")
    expect column("WORKERS").is_empty()
  })
}
