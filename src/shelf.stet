// A list that may not have room for all of its threads, as on the front page, on the desk and in
// "Merge".
import ./state { Entry, State, Summary, Viewer }

// The first few threads of a list that has `total` in all.
pub data Shelf { threads: List<Summary>, total: Int }

pub fn Shelf.new(db: State, viewer: Viewer, entries: [Entry], room: Size) -> Shelf {
  claim if entries.all(entry => db.is_current(entry.id)) { succeeds }
  claim if succeeds {
    result.total == entries.size and result.threads.size == min(room, entries.size)
  }

  claim if succeeds {
    every at, thread in result.threads { thread.id == entries[at].id }
  }

  shown = entries[..min(room, entries.size)]
  Shelf { threads: shown.map(entry => db.summary(viewer, entry.id)), total: entries.size }
}
