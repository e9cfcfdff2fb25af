// Which threads count as one. A main thread and its duplicates are called a merged thread.
//
// A merge only adds a row to `merges`. All that follows from it is worked out as it's read, so
// separating has nothing to put back.
part of state

fn State.is_duplicate(self, id: Str) -> Bool { @merges.has(id) }

fn State.has_duplicates(self, id: Str) -> Bool { @merges.count_by(it => it.main, id) > 0 }

fn State.duplicate_ids(self, id: Str) -> List<Text> {
  @merges.all_with_key(it => it.main, id).keys()
}

// A thread that isn't a duplicate is its own main thread.
fn State.main_id(self, id: Str) -> Text {
  merge = @merges.get(id) else return id
  if @is_duplicate(merge.main_id) {
    panic("an invariant says that no main thread is a duplicate")
  }

  merge.main_id
}

// For either side of a merge.
fn State.merged_thread(self, id: Str) -> Thread {
  @threads.get(id) else panic("an invariant says that merged threads exist")
}

// A duplicate has no retirement of its own, and goes by its main thread's.
fn State.retirement_of(self, id: Str, thread: Thread) -> Retirement? {
  if @is_duplicate(id) { @merged_thread(@main_id(id)).retirement } else { thread.retirement }
}
