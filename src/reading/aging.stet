// Which threads are due for staff to check.
part of state

// A thread that's gone longer than this is worth checking, in case it should be retired.
const days_until_aging = 180

// Whether it's due for staff to check.
pub fn Entry.is_aging(self, today: Date) -> Bool {
  not @is_retired
    and @unchecked_since is some(date)
    and time.days_between(date, today) > days_until_aging
}

// After a change of time zone, a thread can be checked on an earlier date than it was asked.
fn Thread.unchecked_since(self) -> Date {
  if @checked_on is some(checked_on) and checked_on > @asked_on { checked_on } else { @asked_on }
}

pub fn State.is_aging(self, viewer: Viewer, id: Str, today: Date) -> Bool {
  claim if succeeds { result == (viewer.is_staff and @is_due(id, today)) }

  @entry(viewer, id, @thread(viewer, id)).is_aging(today) and not @is_duplicate(id)
}
