// Asking a question, and reading its thread.
import server/backend { Tx, User }
import ./state { Question, ShownReply, State, Summary }

pub data ThreadPage { summary: Summary, question: Question, replies: List<ShownReply> }

export query page(user: User, db: State, id: Text) -> ThreadPage {
  viewer = db.viewer(user)
  ThreadPage {
    summary: db.summary(viewer, id),
    question: db.question(viewer, id),
    replies: db.replies_to(viewer, id),
  }
}

// Returns the new thread's id.
export mutation ask(edit db: State, edit tx: Tx, question: Question) -> Text {
  db.ask(edit tx, question)
}
