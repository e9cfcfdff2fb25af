// The staff's chart of the days on which confusion peaks. Each question counts once on its writer's
// day, and each mark once on its reader's. Both belong to their main thread, whose topic and
// retirement the filters go by.
import server/backend { Staff }
import ../share/days { Day }
import ../share/limits { max_sources }
import ../share/topics { Topic }
import ./roles { Role }
import ./state { Point, State, Summary, Viewer }

pub type LastDay = Int where 1 <= it <= 365, "The chart can show up to 365 days."

// What to chart. With no topic, it's all of them.
pub data Scope { last_day: LastDay, topic: Topic?, skips_retired: Bool }

pub data Bar { key day: Day, questions: Size, marks: Size }

// What one thread adds to one day's bar.
pub data Source { thread: Summary, questions: Size, marks: Size }

// `bars` runs from day 0 to the last day, and `later` is all the rest. `sources` are for
// `open_day`.
pub data Chart {
  bars: List<Bar>,
  later: Bar,
  peaks: List<Bar>,
  open_day: Day?,
  sources: List<Source>,
}

const peak_count = 5

// With no `day`, the highest peak is open.
export query chart(staff: Staff, db: State, scope: Scope, day: Day?) -> Chart {
  claim if staff.role >= Role.staff.rank() { succeeds }
  claim if succeeds { result.is_true_to(db, scope) }

  viewer = db.staff_viewer(staff)
  covered = covered_ids(db, viewer, scope)
  (asked, marked) = (db.question_points(staff), db.mark_points(staff))
  questions = points_on(asked, covered)
  marks = points_on(marked, covered)
  prove has_days(questions, scope.question_days(db)) by {
    days_agree(asked, db.saved_questions(), covered, db, scope)
  }

  prove has_days(marks, scope.mark_days(db)) by {
    days_agree(marked, db.saved_marks(), covered, db, scope)
  }

  proof counts_agree(questions, scope.question_days(db), scope.last_day)
  proof counts_agree(marks, scope.mark_days(db), scope.last_day)
  prove are_saved(questions, db) and are_saved(marks, db)

  bars = tally(questions, marks, scope.last_day)
  peaks = peaks_of(bars)
  open_day = if day is none { peaks.first()?.day } else { day }
  Chart {
    bars,
    later: tally_after(questions, marks, scope.last_day),
    peaks,
    open_day,
    sources: open_day.map(it => sources_of(db, viewer, questions, marks, it)) else [],
  }
}

fn covered_ids(db: State, viewer: Viewer, scope: Scope) -> Set<Text> {
  proved require viewer.is_staff  // Nobody else is shown every thread.
  claim every id: Text { result.has(id) == scope.covers(db, id) }

  entries = db.entries(viewer)
  covered = entries.filter(entry => {
    (scope.topic is none or scope.topic == entry.topic)
      and not (scope.skips_retired and entry.is_retired)
  })

  prove identical(covered, entries.filter(entry => scope.covers(db, entry.id)))
  ids = covered.map(entry => entry.id)
  spec all_ids = entries.map(entry => entry.id)
  prove every id: Text { all_ids.has(id) == db.thread_ids_for(viewer).has(id) } by {
    permutation_count_of(all_ids, db.thread_ids_for(viewer), id)
  }

  prove every id: Text {
    if scope.covers(db, id) { all_ids.has(id) }
  }

  prove every entry in entries {
    if scope.covers(db, entry.id) { ids.has(entry.id) }
  }

  prove every id: Text { ids.has(id) == scope.covers(db, id) }
  Set.of(ids)
}

fn points_on(points: [Point], thread_ids: Set<Text>) -> List<Point> {
  points.filter(point => thread_ids.has(point.thread_id))
}

fn tally(questions: [Point], marks: [Point], last_day: LastDay) -> List<Bar> {
  claim result.size == last_day + 1
  claim every day in 0..=last_day {
    result[day].day == day
      and result[day].questions == questions.count(point => point.day == day)
      and result[day].marks == marks.count(point => point.day == day)
  }

  (asked, marked) = (count_by_day(questions, last_day), count_by_day(marks, last_day))
  List.filled_by(last_day + 1, day => Bar { day, questions: asked[day], marks: marked[day] })
}

fn count_by_day(points: [Point], last_day: LastDay) -> List<Size> {
  claim result.size == last_day + 1
  claim every day in 0..=last_day { result[day] == points.count(point => point.day == day) }

  var counts: List<Size> = List.filled(last_day + 1, 0)
  for point in points {
    if point.day <= last_day { counts[point.day] += 1 }
  }

  counts
}

// The screen shows this beside the bars, so that nothing drops off the chart unnoticed.
fn tally_after(questions: [Point], marks: [Point], last_day: LastDay) -> Bar {
  claim result.questions + questions.count(point => point.day <= last_day) == questions.size
  claim result.marks + marks.count(point => point.day <= last_day) == marks.size

  Bar {
    day: last_day + 1,
    questions: questions.count(point => point.day > last_day),
    marks: marks.count(point => point.day > last_day),
  }
}

// The highest bars. Of two that tie, the earlier day comes first.
fn peaks_of(bars: [Bar]) -> List<Bar> {
  var peaks = bars.filter(bar => bar.questions + bar.marks > 0)
  peaks.sort_by(bar => -(bar.questions + bar.marks))
  peaks.truncate(peak_count)
  peaks
}

// The threads that add most to a day's bar.
fn sources_of(
  db: State,
  viewer: Viewer,
  questions: [Point],
  marks: [Point],
  day: Day,
) -> List<Source> {
  proved require viewer.is_staff
  spec is_saved = are_saved(questions, db) and are_saved(marks, db)
  claim if is_saved { succeeds }

  var shares = Map<Text, Bar>()
  nothing = Bar { day, questions: 0, marks: 0 }
  for point in questions.filter(it => it.day == day) {
    shares.get_or_insert(point.thread_id, nothing).questions += 1
  }

  for point in marks.filter(it => it.day == day) {
    invariant if is_saved {
      every id, _ in shares { db.has_thread(id) }
    }

    shares.get_or_insert(point.thread_id, nothing).marks += 1
  }

  var largest = shares.map((id, share) => (id, share))
  largest.sort_by(((_, share)) => -(share.questions + share.marks))
  largest.truncate(max_sources)
  prove if is_saved {
    every (id, _) in largest { db.is_there_for(viewer, id) }
  }

  largest.map(((id, share)) => Source {
    thread: db.summary(viewer, id),
    questions: share.questions,
    marks: share.marks,
  })
}

// ## What the chart has to say

// Each bar counts just the saved questions and marks that are on its day, and the rest are later.
spec fn Chart.is_true_to(self, db: State, scope: Scope) -> Bool {
  (asked, marked) = (scope.question_days(db), scope.mark_days(db))
  @bars.size == scope.last_day + 1
    and every day in 0..=scope.last_day {
      @bars[day].day == day
        and @bars[day].questions == count_on(asked, day)
        and @bars[day].marks == count_on(marked, day)
    }
    and @later.questions == count_after(asked, scope.last_day)
    and @later.marks == count_after(marked, scope.last_day)
}

// Every id is within that size, but a proof has to be told before it can look one up.
spec fn Scope.covers(self, db: State, thread_id: Str) -> Bool {
  thread_id.size <= Size.max_items()
    and db.is_main(thread_id)
    and db.saved_topic(thread_id) is some(topic)
    and (@topic is none or @topic == topic)
    and (db.is_current(thread_id) or not @skips_retired)
}

// The day of each question whose main thread the scope covers.
spec fn Scope.question_days(self, db: State) -> List<Day?> {
  db.saved_questions().filter(question => @covers(db, question.0)).map(question => question.1)
}

// The day of each mark that counts toward those threads.
spec fn Scope.mark_days(self, db: State) -> List<Day?> {
  db.saved_marks().filter(mark => @covers(db, mark.0)).map(mark => mark.1)
}

spec fn count_on(filed: [Day?], wanted: Int) -> Int {
  filed.count(it => it is some(day) and day == wanted)
}

spec fn count_after(filed: [Day?], last: Int) -> Int {
  filed.count(it => it is some(day) and day > last)
}

spec fn are_saved(points: [Point], db: State) -> Bool {
  every point in points { db.has_thread(point.thread_id) }
}

spec fn has_days(points: [Point], filed: [Day?]) -> Bool {
  is_permutation(points.map(point => some(point.day)), filed)
}

proof fn days_agree(
  points: [Point],
  saved: [(Text, Day?)],
  covered: Set<Text>,
  db: State,
  scope: Scope,
) {
  require is_permutation(points.map(point => (point.thread_id, some(point.day))), saved)
  require every id: Text { covered.has(id) == scope.covers(db, id) }

  claim has_days(
    points.filter(point => covered.has(point.thread_id)),
    saved.filter(row => scope.covers(db, row.0)).map(row => row.1),
  )

  rows = points.map(point => (point.thread_id, some(point.day)))
  permutation_filter(rows, saved, row => covered.has(row.0))
  permutation_map(
    rows.filter(row => covered.has(row.0)),
    saved.filter(row => covered.has(row.0)),
    row => row.1,
  )
  prove identical(
    points
      .filter(point => covered.has(point.thread_id))
      .map(point => (point.thread_id, some(point.day))),
    rows.filter(row => covered.has(row.0)),
  )
}

proof fn counts_agree(points: [Point], filed: [Day?], last_day: LastDay) {
  require has_days(points, filed)

  claim every day in 0..=last_day {
    points.count(point => point.day == day) == count_on(filed, day)
  }

  claim points.count(point => point.day > last_day) == count_after(filed, last_day)
}
