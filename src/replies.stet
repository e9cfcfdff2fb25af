// Replying to a thread.
import calls { Edit, Seen }
import server/backend { Tx }
import ./state { ReplyText, SeenReply, State }

export mutation add(edit db: State, edit tx: Tx, thread_id: Text, text: ReplyText) {
  id = tx.new_id()
  db.add_reply(tx, thread_id, id, text)
}

export mutation update(
  edit db: State,
  edit tx: Tx,
  thread_id: Text,
  id: Text,
  text: Edit<ReplyText>,
) -> ReplyText {
  db.edit_reply(tx, thread_id, id, text)
}

export mutation delete(edit db: State, edit tx: Tx, reply: Seen<SeenReply>) {
  db.delete_reply(tx, reply)
}
