// The threads that need something from orientation staff.
import server/backend { Now, Staff }
import ./front_page { Shelf }
import ./state { State }

// Within each shelf, what most people have marked comes first, and then what has waited longest.
pub data Desk { has_threads: Bool, unanswered: Shelf, unpinned: Shelf, aging: Shelf }

export query overview(staff: Staff, db: State, now: Now) -> Desk {
  spec current_ids = db.saved_thread_ids().filter(id => db.is_current(id))
  claim if succeeds {
    result.unanswered.total == current_ids.count(id => not db.is_answered(id))
      and result.unpinned.total
        == current_ids.count(id => db.is_answered(id) and not db.has_pinned_answer(id))
  }

  // No thread that still needs a pin is missed, or counted twice.
  claim if succeeds {
    result.unanswered.total + result.unpinned.total
      == current_ids.count(id => not db.has_pinned_answer(id))
  }

  (viewer, today) = (db.staff_viewer(staff), db.date_at(now))
  var entries = db.entries(viewer).filter(entry => not entry.is_retired).reversed()
  entries.sort_by(entry => -entry.marks_by_others)
  unanswered = entries.filter(entry => entry.reply_count == 0)
  unpinned = entries.filter(entry => entry.reply_count > 0 and not entry.has_pinned_answer)
  aging = entries.filter(entry => entry.is_aging(today))
  Desk {
    has_threads: not entries.is_empty(),
    unanswered: Shelf(db, viewer, unanswered, limit: 30),
    unpinned: Shelf(db, viewer, unpinned, limit: 30),
    aging: Shelf(db, viewer, aging, limit: 30),
  }
}
