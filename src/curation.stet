// What orientation staff do to keep the forum right: pinning answers, retiring threads or taking
// them down, and saying that old ones are still right.
import calls { Seen }
import server/backend { Staff, Tx }
import ./state { Reason, SeenAnswer, SeenQuestion, SeenRetirement, State }

// A pin is refused if the reply or its question has changed since staff read them.
export mutation set_pinned(
  _: Staff,
  edit db: State,
  edit tx: Tx,
  answer: Seen<SeenAnswer>,
  is_pinned: Bool,
) {
  db.set_pinned(tx, answer, is_pinned)
}

export mutation retire(
  _: Staff,
  edit db: State,
  edit tx: Tx,
  thread: Seen<SeenQuestion>,
  reason: Reason,
) {
  db.retire(tx, thread, reason)
}

export mutation take_down(
  _: Staff,
  edit db: State,
  edit tx: Tx,
  thread: Seen<SeenQuestion>,
  reason: Reason,
) {
  db.take_down(tx, thread, reason)
}

export mutation restore(_: Staff, edit db: State, edit tx: Tx, retirement: Seen<SeenRetirement>) {
  db.restore(tx, retirement)
}

export mutation say_still_right(_: Staff, edit db: State, edit tx: Tx, thread_id: Text) {
  db.say_still_right(tx, thread_id)
}
