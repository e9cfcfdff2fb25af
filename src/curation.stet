// What orientation staff do to keep the forum right: pinning answers, and retiring threads.
import calls { Seen }
import server/backend { Staff, Tx }
import ./state { Reason, SeenQuestion, SeenReply, State }

// A pin vouches for the reply's words, so it's refused if they've changed since staff read them.
export mutation set_pinned(
  _: Staff,
  edit db: State,
  edit tx: Tx,
  reply: Seen<SeenReply>,
  is_pinned: Bool,
) {
  db.set_pinned(tx, reply, is_pinned)
}

export mutation retire(
  _: Staff,
  edit db: State,
  edit tx: Tx,
  thread: Seen<SeenQuestion>,
  reason: Reason,
) {
  db.retire(tx, thread, reason)
}

export mutation restore(_: Staff, edit db: State, edit tx: Tx, thread_id: Text) {
  db.restore(tx, thread_id)
}
