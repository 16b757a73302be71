// Reads back a complaint's mail, and sets it aside if that's damaged.
part of state

// Mail is saved in pieces, since a large row holds up everything else while it's written or merged.
const piece_bytes = 64 << 10

// Returns the piece of a complaint's mail that begins at the offset `at`, which is empty at the
// end.
pub fn State.piece_of(self, id: Int, at: Int) -> List<u8> {
  claim every sent: List<u8> {
    if @holds_mail(id, sent) { is_piece_of(result, sent, at) }
  }

  @mail.get((id, at)) else []
}

// Reads a complaint's mail outside a change. Any failure but a `Refusal` may pass by itself.
// What a read returns is copied, so this reads by pieces, and holds a waiting one's mail only once.
pub fn load_mail(id: Int) -> List<u8> {
  // What `accept` saved is read back byte for byte.
  claim before read_piece(of, _) { of == id }
  claim every sent: List<u8> {
    if succeeds and (every read_piece(_, at) returned piece { is_piece_of(piece, sent, at) }) {
      result == sent
    }
  }

  if not (1 <= id <= database.state().accepted) { fail Refusal.unknown_complaint }
  var mail = List<u8>()
  mail.reserve(database.state().waiting.get(id)?.charge else 0)
  loop {
    invariant every sent: List<u8> {
      if (every read_piece(_, at) returned piece { is_piece_of(piece, sent, at) }) {
        mail.is_prefix_of(sent) and mail.size % piece_bytes == 0
      }
    }

    next = read_piece(id, mail.size)
    mail.extend(next)
    if next.size < piece_bytes { return mail }
  }
}

fn read_piece(id: Int, at: Int) -> List<u8> {
  store.read_state(
    database.state(),
    saved => saved.piece_of(id, at),
  ) catch error.Error { cause: :damaged, .. } {
    fail Refusal.damaged_mail
  }
}

// Sets aside a complaint whose mail can't be read back.
pub fn State.put_aside_damaged(edit self, id: Int) {
  claim if (old @waiting).row(id) is none {
    identical(self, old self)
  } else {
    @set_aside.row(id)?.reason == "the saved mail is damaged"
  }

  // It's no try, so it leaves no trace in any source's history, isolation, report or quota.
  claim identical(self, State { ..old self, waiting: @waiting, set_aside: @set_aside })
  claim @moves_only(old self, id) and @keeps_sources_of(old self)

  waiting = @waiting.get(id) else return
  @put_aside(id, waiting, Refusal.damaged_mail.message)
}
