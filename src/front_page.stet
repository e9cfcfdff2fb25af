// A hire's front page: what others asked around their day, and a look at the coming week.
import time { Date }
import server/backend { Now, User }
import ../share/days { Day }
import ./account { Stage }
import ./shelf { Shelf }
import ./state { Asking, Entry, State, Viewer }

pub data ComingDay { key day: Day, date: Date, shelf: Shelf }

// `alongside` is from people who started with the reader or since, unless they hid their name.
// `unanswered` is from the days that the reader has passed, where they may know the answer.
pub data FrontPage { around: Shelf, alongside: Shelf, week: List<ComingDay>, unanswered: Shelf }

// It's none for someone who has no start date.
export query mine(user: User, db: State, now: Now) -> FrontPage? {
  claim succeeds and (result is none) == (db.saved_start_date(user.id) is none)
  claim if succeeds and result is some(page) and db.saved_start_date(user.id) is some(start_date) {
    page.is_true_to(db, db.viewer(user), days.day_on(start_date, db.date_at(now)))
  }

  stage = Stage(try db.own_start_date(user), db.date_at(now))
  viewer = db.viewer(user)
  (entries, today) = (db.entries(viewer), stage.day)
  FrontPage {
    around: shelf_at(:around, db, viewer, entries, today),
    alongside: shelf_at(:alongside, db, viewer, entries, today),
    week: coming_week(db, viewer, entries, stage),
    unanswered: shelf_at(:unanswered, db, viewer, entries, today),
  }
}

fn coming_week(db: State, viewer: Viewer, entries: [Entry], stage: Stage) -> List<ComingDay> {
  proved require db.is_listed_by(viewer, entries)
  claim succeeds and is_next_seven_days(result, db, viewer, stage.day)

  var week = List<ComingDay>()
  for offset in 1..=7 {
    day = Day(stage.day + offset)
    shelf = shelf_at(:coming(day), db, viewer, entries, stage.day)
    week.push(ComingDay { day, date: days.date_of(stage.start_date, day), shelf })
  }

  week
}

// Where a shelf is on the page.
type Place = around | alongside | coming(Day) | unanswered

table Place.room(self) -> Size {
  :around     => 8
  :alongside  => 4
  :coming(_)  => 2
  :unanswered => 3
}

// Whether the question's day and asker would put it here.
fn Place.suits(self, asking: Asking, today: Day) -> Bool {
  is_near = (asking.day - today).abs() <= days.nearby
  match self {
    :around => is_near and not asking.is_alongside
    :alongside => is_near and asking.is_alongside
    :coming(day) => asking.day == day
    :unanswered => asking.day < today - days.nearby
  }
}

// A merged thread is met at each stage where it was asked, but only once around today, and once in
// the coming week.
fn Place.takes(self, entry: Entry, today: Day) -> Bool {
  if entry.is_retired or entry.is_mine { return false }
  entry.askings.any(it => @suits(it, today)) and match self {
    :around => true
    :alongside => not entry.askings.any(it => Place.around.suits(it, today))
    :coming(day) => not entry.askings.any(it => today < it.day < day)
    :unanswered => not entry.is_answered
  }
}

// The very day's questions come first, then the most marked, and then the newest, with hidden names
// last. A merged thread goes by the best of its questions that suit this place.
fn Place.rank(self, entry: Entry, today: Day) -> (Bool, Int, Bool, Int, Text) {
  marks = if self is :unanswered { 0 } else { entry.marks_by_others }
  ranks = entry.askings.filter(it => @suits(it, today)).map(it => {
    (it.day != today, -marks, it.asked_at is none, -(it.asked_at?.micros() else 0), it.id)
  })

  ranks.min() else panic("only a thread that it takes is ranked")
}

fn shelf_at(place: Place, db: State, viewer: Viewer, entries: [Entry], today: Day) -> Shelf {
  proved require db.is_listed_by(viewer, entries)
  claim succeeds and fills(result, place, db, viewer, today)

  var chosen = entries.filter(entry => place.takes(entry, today))
  prove every entry in entries {
    place.takes(entry, today) == place.is_for(entry.id, db, viewer, today)
  } by {
    place.takes_what_belongs(entry, db, viewer, today)
  }

  prove chosen.size
    == entries.map(entry => entry.id).count(id => place.is_for(id, db, viewer, today))

  chosen.sort_by(entry => place.rank(entry, today))
  prove every entry in chosen { place.is_for(entry.id, db, viewer, today) }
  Shelf(db, viewer, chosen, place.room())
}

// ## What the page has to show

spec fn FrontPage.is_true_to(self, db: State, viewer: Viewer, today: Day) -> Bool {
  FrontPage { around, alongside, week, unanswered } = self  // A new shelf has to be listed here.
  fills(around, :around, db, viewer, today)
    and fills(alongside, :alongside, db, viewer, today)
    and fills(unanswered, :unanswered, db, viewer, today)
    and is_next_seven_days(week, db, viewer, today)
}

spec fn is_next_seven_days(week: [ComingDay], db: State, viewer: Viewer, today: Day) -> Bool {
  week.size == 7 and every at, coming in week {
    coming.day == today + 1 + at and fills(coming.shelf, :coming(coming.day), db, viewer, today)
  }
}

// The shelf counts every saved thread that belongs there, and shows as many of them as fit.
spec fn fills(shelf: Shelf, place: Place, db: State, viewer: Viewer, today: Day) -> Bool {
  shelf.total == db.saved_thread_ids().count(id => place.is_for(id, db, viewer, today))
    and shelf.threads.size == min(shelf.total, place.room())
    and every thread in shelf.threads { place.is_for(thread.id, db, viewer, today) }
}

// This is `Place.takes` again, from the saved rows and NOTES.md. Keep the two apart.
spec fn Place.is_for(self, thread_id: Str, db: State, viewer: Viewer, today: Day) -> Bool {
  if not db.is_current(thread_id) or db.is_asked_in(thread_id, viewer.id) { return false }
  is_from_earlier = any id: Text {
    db.main_of(id) == thread_id
      and db.is_filed_within(id, today - 2, today + 2)
      and not db.is_alongside(viewer, id)
  }

  match self {
    :around => is_from_earlier
    :alongside => db.has_question_within(thread_id, today - 2, today + 2) and not is_from_earlier
    :coming(day) => db.has_question_within(thread_id, day, day)
      and not db.has_question_within(thread_id, today + 1, day - 1)
    :unanswered => db.has_question_within(thread_id, 0, today - 3) and not db.is_answered(thread_id)
  }
}

proof fn Place.takes_what_belongs(self, entry: Entry, db: State, viewer: Viewer, today: Day) {
  require db.is_described_by(viewer, entry)

  claim @takes(entry, today) == @is_for(entry.id, db, viewer, today)

  prove entry.askings.any(it => Place.around.suits(it, today)) == any id: Text {
    db.main_of(id) == entry.id
      and db.is_filed_within(id, today - 2, today + 2)
      and not db.is_alongside(viewer, id)
  }

  prove entry.askings.any(it => today - 2 <= it.day <= today + 2)
    == db.has_question_within(entry.id, today - 2, today + 2)
  prove entry.askings.any(it => it.day < today - 2)
    == db.has_question_within(entry.id, 0, today - 3)

  if self is :coming(day) {
    prove entry.askings.any(it => today < it.day < day)
      == db.has_question_within(entry.id, today + 1, day - 1)
  }
}
