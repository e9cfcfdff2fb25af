// Replying to a thread.
import server/backend { Tx }
import ./state { ReplyText, State }

export mutation add(edit db: State, edit tx: Tx, thread_id: Text, text: ReplyText) {
  db.add_reply(edit tx, thread_id, text)
}
