// Threads that are retired together, and who is shown the date.
//
// A thread can be retired on the date that it was asked, and that date and its day add up to its
// asker's start date. So a hidden name hides the date of its thread's retirement, and the date on
// any other thread that has the same one because they were retired together. That happens in two
// ways:
// - A duplicate goes by its main thread's retirement, and `merges` says which those are.
// - Taking down a retired main thread gives it and its duplicates the take-down's date. That also
//   separates them, so `merges` no longer says. They're saved as a group instead.
part of state

// A duplicate has no retirement of its own, and goes by its main thread's.
fn State.retirement_of(self, id: Str, thread: Thread) -> Retirement? {
  if @is_duplicate(id) { @merged_thread(@main_id(id)).retirement } else { thread.retirement }
}

// ## Making a group

// What each duplicate gets when this main thread is taken down, or none if they stay current. It
// has the earlier reason, since other hires may not read the take-down's.
fn Thread.retirement_for_duplicates(self, id: Str, today: Date) -> Retirement? {
  Retirement { retired_on: today, reason: (try @retirement).reason, group_id: id }
}

fn State.retire_each(edit self, ids: [Text], retirement: Retirement) {
  claim identical(self, State { ..old self, threads: @threads })
  claim every id: Text {
    if ids.has(id) {
      (old @threads).row(id) is some(saved) and @threads.row(id) == Thread { ..saved, retirement }
    } else {
      @threads.row(id) == (old @threads).row(id)
    }
  }

  for done, id in ids {
    invariant every other: Text {
      if ids[..done].has(other) {
        (old @threads).row(other) is some(saved)
          and @threads.row(other) == Thread { ..saved, retirement }
      } else {
        @threads.row(other) == (old @threads).row(other)
      }
    }

    @threads.put(id, Thread { ..@merged_thread(id), retirement })
  }
}

// ## Showing the date

// `retired_on` is none if the date is hidden from the viewer.
pub data ShownRetirement { retired_on: Date?, reason: Text, is_taken_down: Bool }

fn State.shown_retirement(self, viewer: Viewer, id: Str, thread: Thread) -> ShownRetirement? {
  Retirement { retired_on, reason, is_taken_down, group_id } = try @retirement_of(id, thread)
  hides_date = thread.hides_name_from(viewer)
    or @is_duplicate(id)  // It leaves the date to its main thread's page.
    or @has_hidden_duplicate(viewer, id)
    or (group_id is some(group) and @has_hidden_name_in(viewer, group))
  ShownRetirement { retired_on: if hides_date { none } else { retired_on }, reason, is_taken_down }
}

fn State.has_hidden_duplicate(self, viewer: Viewer, main_id: Str) -> Bool {
  @duplicate_ids(main_id).any(id => @merged_thread(id).hides_name_from(viewer))
}

// A thread leaves its group when it's restored. One that's taken down doesn't count either, since
// other hires mustn't be able to tell that it's there.
fn State.has_hidden_name_in(self, viewer: Viewer, group_id: Str) -> Bool {
  claim result == any id: Text { @is_in_group(id, group_id) and @hides_from(viewer, id) }

  // Each card asks this, and a group can be large, so it's seldom read to its end.
  if viewer.is_staff { return false }
  for row in @threads.all_with_key(it => it.hidden_in, group_id) {
    if row.read(thread => thread.hides_name_from(viewer)) { return true }
  }

  false
}
