// Asking a question, reading its thread, and changing your mind.
import calls { Edit, Seen }
import server/backend { Tx, User }
import ./state { Question, SeenQuestion, ShownReply, State, Summary }

// Pinned replies come first, and otherwise the oldest do.
pub data ThreadPage { summary: Summary, question: Question, replies: List<ShownReply> }

export query page(user: User, db: State, id: Text) -> ThreadPage {
  viewer = db.viewer(user)
  ThreadPage {
    summary: db.summary(viewer, id),
    question: db.question(viewer, id),
    replies: db.replies_to(viewer, id).sorted_by(reply => not reply.is_pinned),
  }
}

// Returns the new thread's id.
export mutation ask(edit db: State, edit tx: Tx, question: Question) -> Text {
  db.ask(edit tx, question)
}

export mutation update(
  edit db: State,
  edit tx: Tx,
  id: Text,
  question: Edit<Question>,
) -> Question {
  db.edit_question(tx, id, question)
}

export mutation delete(edit db: State, edit tx: Tx, thread: Seen<SeenQuestion>) {
  db.delete_question(tx, thread)
}
