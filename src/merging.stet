// Merging a thread into another that asks the same thing, and separating them again.
import calls { Seen }
import server/backend { Staff, Tx }
import ../share/search_text { SearchText }
import ./shelf { Shelf }
import ./similar
import ./state { SeenDuplicate, SeenMerge, State }

const max_candidates = 10

// The threads that this one could be merged into. A blank search suggests those with a like title.
// A search puts first those with a pinned answer, and then the most marked.
export query candidates(staff: Staff, db: State, id: Text, search: SearchText) -> Shelf {
  viewer = db.staff_viewer(staff)
  found = if search.is_blank() {
    similar.entries_like(db, viewer, db.question(viewer, id).title)
  } else {
    matching = db.search(viewer, search, entry => not entry.is_retired)
    matching.sorted_by(entry => (not entry.has_pinned_answer, -entry.marks_by_others))
  }

  Shelf(db, viewer, found.filter(entry => entry.id != id), max_candidates)
}

export mutation merge(_: Staff, edit db: State, edit tx: Tx, threads: Seen<SeenMerge>) {
  db.merge(tx, threads)
}

export mutation separate(_: Staff, edit db: State, edit tx: Tx, duplicate: Seen<SeenDuplicate>) {
  db.separate(tx, duplicate)
}
