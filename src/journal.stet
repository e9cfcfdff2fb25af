// A hire's own questions and marks, which is where they look for answers.
import server/backend { User }
import ./state { State, Summary }

// Each list has the latest day first.
pub data Journal { asked: List<Summary>, marked: List<Summary> }

export query mine(user: User, db: State) -> Journal {
  viewer = db.viewer(user)
  asked = db.asked_by(viewer).map(entry => db.summary(viewer, entry.id))
  marked = db.marked_by(viewer).map(entry => db.summary(viewer, entry.id))
  Journal {
    asked: asked.sorted_by(thread => -thread.day),
    marked: marked.sorted_by(thread => -(thread.my_mark_day else 0)),
  }
}
