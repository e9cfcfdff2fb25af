// The threads that need something from orientation staff.
import server/backend { Now, Staff }
import ./shelf { Shelf }
import ./state { Entry, State, Viewer }

// Within each shelf, what most people have marked comes first, and then what has waited longest.
pub data Desk { has_threads: Bool, unanswered: Shelf, unpinned: Shelf, aging: Shelf }

const max_on_a_shelf = 30

export query overview(staff: Staff, db: State, now: Now) -> Desk {
  spec ids = db.saved_thread_ids()
  claim if succeeds {
    result.unanswered.total == ids.count(id => db.is_current(id) and not db.is_answered(id))
      and result.unpinned.total == ids.count(
        id => db.is_current(id) and db.is_answered(id) and not db.has_pinned_answer(id)
      )
  }

  // No thread that still needs a pin is missed, or counted twice.
  claim if succeeds {
    result.unanswered.total + result.unpinned.total
      == ids.count(id => db.is_current(id) and not db.has_pinned_answer(id))
  }

  (viewer, today) = (db.staff_viewer(staff), db.date_at(now))
  entries = db.entries(viewer)
  unanswered = entries.filter(it => not it.is_retired and not it.is_answered)
  unpinned = entries.filter(it => not it.is_retired and it.is_answered and not it.has_pinned_answer)
  prove unanswered.size
    == entries.map(it => it.id).count(id => db.is_current(id) and not db.is_answered(id))
  prove unpinned.size == entries
    .map(it => it.id)
    .count(id => db.is_current(id) and db.is_answered(id) and not db.has_pinned_answer(id))
  proof counts_agree(db, viewer, entries.map(it => it.id), id => not db.is_answered(id))
  proof counts_agree(
    db,
    viewer,
    entries.map(it => it.id),
    id => db.is_answered(id) and not db.has_pinned_answer(id),
  )
  Desk {
    has_threads: entries.any(it => not it.is_retired),
    unanswered: shelf_of(db, viewer, unanswered),
    unpinned: shelf_of(db, viewer, unpinned),
    aging: shelf_of(db, viewer, entries.filter(it => it.is_aging(today))),
  }
}

// `entries` have the newest first.
fn shelf_of(db: State, viewer: Viewer, take entries: List<Entry>) -> Shelf {
  claim if succeeds { result.total == old entries.size }

  entries.reverse()
  entries.sort_by(entry => -entry.marks_by_others)
  Shelf(db, viewer, entries, max_on_a_shelf)
}

// Counting current threads among the entries is the same as counting them among the rows.
proof fn counts_agree(db: State, viewer: Viewer, listed_ids: [Text], passes: fn(Text) -> Bool) {
  require is_permutation(listed_ids, db.thread_ids_for(viewer))

  claim listed_ids.count(id => db.is_current(id) and passes(id))
    == db.saved_thread_ids().count(id => db.is_current(id) and passes(id))
}
