// Which threads count as one. A main thread and its duplicates are called a merged thread.
//
// A merge only adds a row to `merges`. All that follows from it is worked out as it's read, so
// separating has nothing to put back.
part of state

fn State.is_duplicate(self, id: Str) -> Bool { @merges.has(id) }

fn State.has_duplicates(self, id: Str) -> Bool {
  claim result == @is_merged_into(id)

  @merges.count_by(it => it.main, id) > 0
}

fn State.duplicate_ids(self, id: Str) -> List<Text> {
  claim every other: Text { result.has(other) == (@merges.row(other)?.main_id == id) }

  @merges.all_with_key(it => it.main, id).keys()
}

// A thread that isn't a duplicate is its own main thread.
fn State.main_id(self, id: Str) -> Text {
  claim result == @main_of(id) and @is_main(result)

  merge = @merges.get(id) else return id
  if @is_duplicate(merge.main_id) {
    panic("an invariant says that no main thread is a duplicate")
  }

  merge.main_id
}

fn State.ids_in(self, main_id: Str) -> List<Text> {
  claim every id: Text { result.has(id) == (id == main_id or @main_of(id) == main_id) }

  [Text(main_id)] + @duplicate_ids(main_id)
}

// For either side of a merge.
fn State.merged_thread(self, id: Str) -> Thread {
  @threads.get(id) else panic("an invariant says that merged threads exist")
}

// Whether they asked the main thread's question, or one of its duplicates'.
fn State.has_asked_in(self, main_id: Str, main: Thread, person_id: Str) -> Bool {
  claim if @is_main(main_id) and @threads.row(main_id) == main {
    result == @is_asked_in(main_id, person_id)
  }

  main.asker_id == person_id
    or @duplicate_ids(main_id).any(id => @threads.get(id)?.asker_id == person_id)
}

// ## Marks

fn State.has_marked_in(self, main_id: Str, person_id: Str) -> Bool {
  claim if @is_main(main_id) { result == @is_marked_in(main_id, person_id) }

  @ids_in(main_id).any(id => @marks.has((id, person_id)))
}

data PlacedMark { thread_id: Text, reader_id: Text, mark: Mark }

// Of two marks from one date, it makes no difference which one counts.
fn PlacedMark.is_no_later_than(self, other: PlacedMark) -> Bool {
  (day, other_day) = (@mark.made_on.day_number(), other.mark.made_on.day_number())
  day < other_day or (day == other_day and @thread_id <= other.thread_id)
}

fn State.marks_on(self, thread_id: Str) -> List<PlacedMark> {
  claim every it: PlacedMark {
    result.has(it)
      == (it.thread_id == thread_id and @marks.row((it.thread_id, it.reader_id)) == it.mark)
  }

  rows = @marks.all().under(thread_id).to_list()
  rows.map(((key, mark)) => PlacedMark { thread_id: key.0, reader_id: key.1, mark })
}

fn earliest_by_reader(marks: [PlacedMark]) -> Map<Text, PlacedMark> {
  claim are_earliest(result, marks)

  var earliest = Map<Text, PlacedMark>()
  for it in marks {
    if earliest.get(it.reader_id)?.is_no_later_than(it) != true { earliest[it.reader_id] = it }
  }

  earliest
}

spec fn are_earliest(earliest: Map<Text, PlacedMark>, marks: [PlacedMark]) -> Bool {
  every reader_id, first in earliest { first.reader_id == reader_id and marks.has(first) }
    and every it in marks {
      earliest.get(it.reader_id) is some(first) and first.is_no_later_than(it)
    }
}

// The marks of those who asked none of the merged thread's questions.
fn State.marks_by_others_in(self, main_id: Str) -> List<PlacedMark> {
  proved require @is_main(main_id)
  claim every it: PlacedMark {
    result.has(it)
      == (@main_of(it.thread_id) == main_id
        and @marks.row((it.thread_id, it.reader_id)) == it.mark
        and not @is_asked_in(main_id, it.reader_id))
  }

  ids = @ids_in(main_id)
  askers = Set.of(ids.map(id => @merged_thread(id).asker_id))
  prove every person_id: Text { askers.has(person_id) == @is_asked_in(main_id, person_id) }
  marks = ids.flat_map(id => @marks_on(id))
  prove every it: PlacedMark {
    marks.has(it) == (ids.has(it.thread_id) and @marks.row((it.thread_id, it.reader_id)) == it.mark)
  }

  marks.filter(it => not askers.has(it.reader_id))
}

// The marks that count in a merged thread, by reader.
fn State.counted_marks(self, main_id: Str) -> Map<Text, PlacedMark> {
  proved require @is_main(main_id) and @is_merged_into(main_id)
  claim @are_counted_in(main_id, result)

  marks = @marks_by_others_in(main_id)
  counted = earliest_by_reader(marks)
  prove every key: (Text, Text) {
    if @main_of(key.0) == main_id
        and @marks.row(key) is some(mark)
        and not @is_asked_in(main_id, key.1) {
      marks.has(PlacedMark { thread_id: key.0, reader_id: key.1, mark })
    }
  }

  counted
}

spec fn State.are_counted_in(self, main_id: Str, counted: Map<Text, PlacedMark>) -> Bool {
  every reader_id: Text {
    (if counted.get(reader_id) is some(it) { @marks.row((it.thread_id, reader_id)) == it.mark })
      and every id: Text {
        (counted.get(reader_id)?.thread_id == id)
          == (@main_of(id) == main_id and @counts(id, reader_id))
      }
  }
}

proof fn State.has_one_for_each_mark(self, main_id: Str, counted: Map<Text, PlacedMark>) {
  require @are_counted_in(main_id, counted)

  claim counted.size == @counted_keys(main_id).size

  keys = @counted_keys(main_id)
  prove keys.all_distinct(key => key)
  prove every key in keys { counted.get(key.1)?.thread_id == key.0 }
  pigeonhole(keys, key => key.1, counted.keys())
  prove every reader_id, it in counted { keys.has((it.thread_id, reader_id)) }
  pigeonhole(counted.keys(), reader_id => reader_id, keys.map(key => key.1))
}

// Every row of `marks` that counts, whether or not its thread is merged.
fn State.all_counted_marks(self) -> List<((Text, Text), Mark)> {
  claim identical(result, @marks.entries().filter(((key, _)) => @counts(key.0, key.1)))

  var by_main = Map<Text, Map<Text, PlacedMark>>()
  duplicate_ids = @merges.all().keys()
  for done, id in duplicate_ids {
    invariant every main_id, counted in by_main {
      @is_merged_into(main_id) and @are_counted_in(main_id, counted)
    }

    invariant every earlier in duplicate_ids[..done] { by_main.has(@main_of(earlier)) }

    main_id = @main_id(id)
    if not by_main.has(main_id) { by_main[main_id] = @counted_marks(main_id) }
  }

  prove every id: Text { by_main.has(id) == @is_merged_into(id) }
  prove @has_all_counted(by_main)
  @marks.all().to_list().filter(((key, _)) => @is_kept_by(by_main, key))
}

// `by_main` has the marks that count in each merged thread. On any other thread, they all do.
fn State.is_kept_by(self, by_main: Map<Text, Map<Text, PlacedMark>>, key: (Text, Text)) -> Bool {
  claim if @marks.row(key) is not none and @has_all_counted(by_main) {
    result == @counts(key.0, key.1)
  }

  counted = by_main.get(@main_id(key.0)) else return true
  counted.get(key.1)?.thread_id == key.0
}

spec fn State.has_all_counted(self, by_main: Map<Text, Map<Text, PlacedMark>>) -> Bool {
  every id: Text { by_main.has(id) == @is_merged_into(id) }
    and every main_id, counted in by_main { @are_counted_in(main_id, counted) }
}

// How many marks a thread shows, and which of them is the reader's own.
data Tally { count: Int, own: Mark? }

fn State.tally(self, id: Str, reader_id: Str) -> Tally {
  claim @is_mark_count(id, result.count)
  claim if result.own is some(own) {
    @is_main(id) and any other: Text {
      @main_of(other) == id and @counts(other, reader_id) and @marks.row((other, reader_id)) == own
    }
  } else {
    @is_duplicate(id)
      or every other: Text { @main_of(other) != id or not @counts(other, reader_id) }
  }

  if @is_duplicate(id) { return Tally { count: 0, own: none } }
  if not @has_duplicates(id) {
    return Tally { count: @marks.count_under(id), own: @marks.get((id, reader_id)) }
  }

  counted = @counted_marks(id)
  proof @has_one_for_each_mark(id, counted)
  Tally { count: counted.size, own: counted.get(reader_id)?.mark }
}

// The main threads in which a mark of theirs counts, in the order of their ids.
fn State.marked_ids(self, person_id: Str) -> List<Text> {
  asked_ids = @threads.all_with_key(it => it.asker, person_id).keys()
  var taken = Set.of(asked_ids.map(id => @main_id(id))), ids = List<Text>()
  for (thread_id, _) in @marks.all_with_key(it => it.reader, person_id).keys() {
    id = @main_id(thread_id)
    if taken.has(id) { continue }
    taken.add(id)
    ids.push(id)
  }

  ids.sorted()
}
