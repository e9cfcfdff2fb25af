// Replying to a thread.
import calls { Edit, Seen }
import server/backend { After, Tx, User }
import ./random_ids
import ./state { ReplyText, SeenReply, State }

// Drawing an id needs a port, so NewReply's `save` is the transaction.
export mutation add(_: User, thread_id: Text, text: ReplyText) -> After<NewReply, ()> {
  After(NewReply { thread_id, id: random_ids.draw(), text })
}

data NewReply { thread_id: Text, id: Text, text: ReplyText }

NewReply is backend.Change {
  fn save(self, _user: User, edit db: State, edit tx: Tx) {
    db.add_reply(tx, @thread_id, @id, @text)
  }
}

export mutation update(
  edit db: State,
  edit tx: Tx,
  thread_id: Text,
  id: Text,
  text: Edit<ReplyText>,
) -> ReplyText {
  db.edit_reply(tx, thread_id, id, text)
}

export mutation delete(edit db: State, edit tx: Tx, reply: Seen<SeenReply>) {
  db.delete_reply(tx, reply)
}
