// The scenes' parser, and the mail that makes it misbehave.
import error
import io
import tasks
import ../builtin_parser

pub const hang = "please hang"
pub const crash = "please crash"
pub const poison = "please crash on the next one"
pub const slow = "please take a while"
pub const echo = "please answer "
pub const slow_time = "please take 2 s, and say when you got this"
pub const tell_time = "please say when you got this"
const pause = "please pause for "

// Returns mail that the parser spends this long on, and then treats as `mail`.
pub fn after(time: Duration, mail: Str) -> Text { "{pause}{time.ms()} {mail}" }

pub const sample_report =
  `{"feedback_type":"abuse","user_agent":"contain/1","source_ip":"192.0.2.1",`
    + `"reported_domains":[],"reported_uris":[]}`

// This stands in for the built-in parser, and can be made to fail. It doesn't start while there's a
// file named "broken", or if a failing disk can't say. It takes 2 s if there's one named
// "sluggish".
pub fn fragile_parser() -> u8 {
  if (io.exists("sluggish") catch _ { false }) { _ = tasks.sleep(2s) }
  if (io.exists("broken") catch _ { true }) { return 1 }
  var is_poisoned = false
  builtin_parser.answer_each(whole => {
    mail = sit_out_pause(whole)
    if mail == hang { _ = tasks.sleep(forever) }
    if mail == slow {
      _ = tasks.sleep(5s)
      return :parsed("1")
    }

    if mail == slow_time {
      got = Clock.now()
      _ = tasks.sleep(2s)
      return :parsed("{got.ms()}")
    }

    if mail == tell_time { return :parsed("{Clock.now().ms()}") }
    if mail == crash or is_poisoned { fail error.other("crashed") }
    is_poisoned = mail == poison
    if mail.strip_prefix(echo) is some(report) { return :parsed(report.utf8_lossy()) }
    builtin_parser.answer(mail)
  }) catch _ {
    return 3
  }

  0
}

fn sit_out_pause(mail: [u8]) -> [u8] {
  (ms, rest) = (mail.strip_prefix(pause) else return mail).cut(' ')
  _ = tasks.sleep(Duration.from_ms(ms.to_int() else panic("`after` wrote a number")))
  rest else panic("`after` wrote a space")
}
