// Asking a question, and reading its thread.
import server/backend { Tx, User }
import ./state { Question, ShownReply, State, Summary }

// Pinned replies come first, and otherwise the oldest do.
pub data ThreadPage { summary: Summary, question: Question, replies: List<ShownReply> }

export query page(user: User, db: State, id: Text) -> ThreadPage {
  viewer = db.viewer(user)
  ThreadPage {
    summary: db.summary(viewer, id),
    question: db.question(viewer, id),
    replies: db.replies_to(viewer, id).sorted_by(reply => not reply.is_pinned),
  }
}

// Returns the new thread's id.
export mutation ask(edit db: State, edit tx: Tx, question: Question) -> Text {
  db.ask(edit tx, question)
}
