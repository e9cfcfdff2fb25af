// Asking a question, reading its thread, and changing your mind.
import calls { Edit, Seen }
import server/backend { After, Now, Tx, User }
import ./state { Question, SeenQuestion, ShownReply, State, Summary, Viewer }
import ./random_ids

// What a duplicate's page shows of its main thread. `answers` are the pinned ones.
pub data MainThread { id: Text, title: Text, answers: List<ShownReply> }

// Pinned replies come first, and otherwise the oldest do. `is_aging` is only ever true for staff.
pub data ThreadPage {
  summary: Summary,
  question: Question,
  replies: List<ShownReply>,
  is_aging: Bool,
  main: MainThread?,
}

export query page(user: User, db: State, now: Now, id: Text) -> ThreadPage {
  (viewer, thread_id) = (db.viewer(user), random_ids.from_link(id))
  summary = db.summary(viewer, thread_id)
  ThreadPage {
    summary,
    question: db.question(viewer, thread_id),
    replies: db.replies_to(viewer, thread_id).sorted_by(reply => not reply.is_pinned),
    is_aging: db.is_aging(viewer, thread_id, db.date_at(now)),
    main: summary.main_id.map(main_id => main_thread(db, viewer, main_id)),
  }
}

// Its answers can only be changed on its own page.
fn main_thread(db: State, viewer: Viewer, id: Str) -> MainThread {
  pinned = db.replies_to(viewer, id).filter(reply => reply.is_pinned)
  MainThread {
    id,
    title: db.question(viewer, id).title,
    answers: pinned.map(reply => ShownReply { ..reply, allowed: [] }),
  }
}

// Returns the new thread's id. Drawing that needs a port, so NewThread's `save` is the transaction.
export mutation ask(_: User, question: Question) -> After<NewThread, Text> {
  After(NewThread { id: random_ids.draw(), question })
}

data NewThread { id: Text, question: Question }

NewThread is backend.Change {
  fn save(self, _user: User, edit db: State, edit tx: Tx) -> Text {
    db.ask(tx, @id, @question)
    @id
  }
}

export mutation update(
  edit db: State,
  edit tx: Tx,
  id: Text,
  question: Edit<Question>,
) -> Question {
  db.edit_question(tx, id, question)
}

export mutation delete(edit db: State, edit tx: Tx, thread: Seen<SeenQuestion>) {
  db.delete_question(tx, thread)
}
