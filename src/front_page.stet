// A hire's front page: what others asked around their day, and a look at the coming week.
import time { Date }
import server/backend { Now, User }
import ../share/days { Day }
import ./account { Stage }
import ./state { Entry, State, Summary, Viewer }

// The first few threads of a list that has `total` in all.
pub data Shelf { threads: List<Summary>, total: Int }

pub data ComingDay { key day: Day, date: Date, shelf: Shelf }

// `alongside` is from people who started with the reader or since, unless they hid their name.
// `unanswered` is from the days that the reader has passed, where they may know the answer.
pub data FrontPage { around: Shelf, alongside: Shelf, week: List<ComingDay>, unanswered: Shelf }

// It's none for someone who has no start date.
export query mine(user: User, db: State, now: Now) -> FrontPage? {
  stage = Stage(try db.own_start_date(user), db.date_at(now))
  viewer = db.viewer(user)
  entries = db.entries(viewer).filter(entry => not entry.is_retired and not entry.is_mine)
  nearby = around(entries, stage.day)
  FrontPage {
    around: Shelf(db, viewer, nearby.filter(entry => not entry.is_alongside), limit: 8),
    alongside: Shelf(db, viewer, nearby.filter(entry => entry.is_alongside), limit: 4),
    week: coming_week(db, viewer, entries, stage),
    unanswered: Shelf(db, viewer, unanswered_behind(entries, stage.day), limit: 3),
  }
}

pub fn Shelf.new(db: State, viewer: Viewer, entries: [Entry], limit: Size = 10) -> Shelf {
  shown = entries[..min(limit, entries.size)]
  Shelf { threads: shown.map(entry => db.summary(viewer, entry.id)), total: entries.size }
}

// The very day's questions come first, and then the most marked. Ties stay in the order given.
fn around(entries: [Entry], day: Day) -> List<Entry> {
  claim is_permutation(result, entries.filter(entry => day - 2 <= entry.day <= day + 2))

  nearby = entries.filter(entry => (entry.day - day).abs() <= days.nearby)
  nearby.sorted_by(entry => (entry.day != day, -entry.marks_by_others))
}

fn coming_week(db: State, viewer: Viewer, entries: [Entry], stage: Stage) -> List<ComingDay> {
  List.filled_by(7, offset => {
    day = Day(stage.day + 1 + offset)
    asked = entries.filter(entry => entry.day == day).sorted_by(entry => -entry.marks_by_others)
    ComingDay {
      day,
      date: days.date_of(stage.start_date, day),
      shelf: Shelf(db, viewer, asked, limit: 2),
    }
  })
}

fn unanswered_behind(entries: [Entry], day: Day) -> List<Entry> {
  entries.filter(entry => entry.reply_count == 0 and entry.day < day - days.nearby)
}
