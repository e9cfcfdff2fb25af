// Merging a thread into another that asks the same thing, and separating them again.
import calls { Seen }
import server/backend { Staff, Tx }
import ./state { SeenDuplicate, SeenMerge, State }

export mutation merge(_: Staff, edit db: State, edit tx: Tx, threads: Seen<SeenMerge>) {
  db.merge(tx, threads)
}

export mutation separate(_: Staff, edit db: State, edit tx: Tx, duplicate: Seen<SeenDuplicate>) {
  db.separate(tx, duplicate)
}
