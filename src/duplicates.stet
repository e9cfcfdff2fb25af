// Which threads count as one. A main thread and its duplicates are called a merged thread.
//
// A merge only adds a row to `merges`. All that follows from it is worked out as it's read, so
// separating has nothing to put back.
part of state

fn State.is_duplicate(self, id: Str) -> Bool { @merges.has(id) }

fn State.has_duplicates(self, id: Str) -> Bool { @merges.count_by(it => it.main, id) > 0 }

fn State.duplicate_ids(self, id: Str) -> List<Text> {
  @merges.all_with_key(it => it.main, id).keys()
}

// A thread that isn't a duplicate is its own main thread.
fn State.main_id(self, id: Str) -> Text {
  merge = @merges.get(id) else return id
  if @is_duplicate(merge.main_id) {
    panic("an invariant says that no main thread is a duplicate")
  }

  merge.main_id
}

fn State.ids_in(self, main_id: Str) -> List<Text> { [Text(main_id)] + @duplicate_ids(main_id) }

// For either side of a merge.
fn State.merged_thread(self, id: Str) -> Thread {
  @threads.get(id) else panic("an invariant says that merged threads exist")
}

// A duplicate has no retirement of its own, and goes by its main thread's.
fn State.retirement_of(self, id: Str, thread: Thread) -> Retirement? {
  if @is_duplicate(id) { @merged_thread(@main_id(id)).retirement } else { thread.retirement }
}

// Whether they asked the main thread's question, or one of its duplicates'.
fn State.has_asked_in(self, main_id: Str, main: Thread, person_id: Str) -> Bool {
  main.asker_id == person_id
    or @duplicate_ids(main_id).any(id => @merged_thread(id).asker_id == person_id)
}

// ## Marks

fn State.has_marked_in(self, main_id: Str, person_id: Str) -> Bool {
  @ids_in(main_id).any(id => @marks.has((id, person_id)))
}

data CountedMark { thread_id: Text, mark: Mark }

// Of two marks from one date, it makes no difference which one counts.
fn CountedMark.is_before(self, other: CountedMark) -> Bool {
  (day, other_day) = (@mark.made_on.day_number(), other.mark.made_on.day_number())
  day < other_day or (day == other_day and @thread_id < other.thread_id)
}

// The marks that count in a merged thread, by reader: the earliest of each who didn't ask in it.
fn State.counted_marks(self, main_id: Str) -> Map<Text, CountedMark> {
  ids = @ids_in(main_id)
  askers = Set.of(ids.map(id => @merged_thread(id).asker_id))
  var counted = Map<Text, CountedMark>()
  for ((thread_id, reader_id), mark) in ids.flat_map(id => @marks.all().under(id).to_list()) {
    found = CountedMark { thread_id, mark }
    if not askers.has(reader_id) and counted.get(reader_id)?.is_before(found) != true {
      counted[reader_id] = found
    }
  }

  counted
}

// Every row of `marks` that counts, whether or not its thread is merged.
fn State.all_counted_marks(self) -> List<((Text, Text), Mark)> {
  var by_main = Map<Text, Map<Text, CountedMark>>()
  for merge in @merges.all().values() {
    if not by_main.has(merge.main_id) { by_main[merge.main_id] = @counted_marks(merge.main_id) }
  }

  var rows = @marks.all().to_list()
  rows.retain((((thread_id, reader_id), _)) => {
    counted = by_main.get(@main_id(thread_id)) else return true
    counted.get(reader_id)?.thread_id == thread_id
  })

  rows
}

// How many marks a thread shows, and which of them is the reader's own.
data Tally { count: Int, own: Mark? }

fn State.tally(self, id: Str, reader_id: Str) -> Tally {
  if @is_duplicate(id) { return Tally { count: 0, own: none } }
  if not @has_duplicates(id) {
    return Tally { count: @marks.count_under(id), own: @marks.get((id, reader_id)) }
  }

  counted = @counted_marks(id)
  Tally { count: counted.size, own: counted.get(reader_id)?.mark }
}

// The main threads in which a mark of theirs counts, in the order of their ids.
fn State.marked_ids(self, person_id: Str) -> List<Text> {
  asked_ids = @threads.all_with_key(it => it.asker, person_id).keys()
  var taken = Set.of(asked_ids.map(id => @main_id(id))), ids = List<Text>()
  for (thread_id, _) in @marks.all_with_key(it => it.reader, person_id).keys() {
    id = @main_id(thread_id)
    if taken.has(id) { continue }
    taken.add(id)
    ids.push(id)
  }

  ids.sorted()
}
