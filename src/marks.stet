// Marking that you wondered the same thing.
import server/backend { Tx }
import ./state { State }

// This takes the new value and doesn't toggle, since the caller's screen may be out of date.
export mutation set(edit db: State, edit tx: Tx, thread_id: Text, is_marked: Bool) {
  if is_marked { db.mark(tx, thread_id) } else { db.unmark(tx, thread_id) }
}
