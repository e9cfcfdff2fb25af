// The staff's chart of the days on which confusion peaks. Each question counts once on its writer's
// day, and each mark once on its reader's.
import server/backend { Staff }
import ../share/days { Day }
import ../share/limits { max_sources }
import ../share/topics { Topic }
import ./state { Point, State, Summary, Viewer }

pub type LastDay = Int where 1 <= it <= 365, "The chart can show up to 365 days."

// What to chart. With no topic, it's all of them.
pub data Scope { last_day: LastDay, topic: Topic?, skips_retired: Bool }

pub data Bar { key day: Day, questions: Size, marks: Size }

// What one thread adds to one day's bar.
pub data Source { thread: Summary, was_asked: Bool, marks: Size }

// `bars` runs from day 0 to the last day, and `later` is all the rest. `sources` are for
// `open_day`.
pub data Chart {
  bars: List<Bar>,
  later: Bar,
  peaks: List<Bar>,
  open_day: Day?,
  sources: List<Source>,
}

const peak_count = 5

// With no `day`, the highest peak is open.
export query chart(staff: Staff, db: State, scope: Scope, day: Day?) -> Chart {
  viewer = db.staff_viewer(staff)
  (questions, marks) = points_in(db, staff, scope)
  bars = tally(questions, marks, scope.last_day)
  peaks = peaks_of(bars)
  open_day = if day is none { peaks.first()?.day } else { day }
  Chart {
    bars,
    later: tally_after(questions, marks, scope.last_day),
    peaks,
    open_day,
    sources: open_day.map(it => sources_of(db, viewer, questions, marks, it)) else [],
  }
}

fn points_in(db: State, staff: Staff, scope: Scope) -> (List<Point>, List<Point>) {
  entries = db.entries(db.staff_viewer(staff)).filter(entry => {
    (scope.topic is none or scope.topic == entry.topic)
      and not (scope.skips_retired and entry.is_retired)
  })

  ids = Set.of(entries.map(entry => entry.id))
  questions = entries.map(entry => Point { thread_id: entry.id, day: entry.day })
  (questions, db.mark_points(staff).filter(point => ids.has(point.thread_id)))
}

fn tally(questions: [Point], marks: [Point], last_day: LastDay) -> List<Bar> {
  claim result.size == last_day + 1
  claim every day in 0..=last_day {
    result[day].day == day
      and result[day].questions == questions.count(point => point.day == day)
      and result[day].marks == marks.count(point => point.day == day)
  }

  (asked, marked) = (count_by_day(questions, last_day), count_by_day(marks, last_day))
  List.filled_by(last_day + 1, day => Bar { day, questions: asked[day], marks: marked[day] })
}

fn count_by_day(points: [Point], last_day: LastDay) -> List<Size> {
  claim result.size == last_day + 1
  claim every day in 0..=last_day { result[day] == points.count(point => point.day == day) }

  var counts: List<Size> = List.filled(last_day + 1, 0)
  for at, point in points {
    invariant counts.size == last_day + 1
    invariant every day in 0..=last_day { counts[day] == points[..at].count(it => it.day == day) }

    if point.day <= last_day { counts[point.day] += 1 }
  }

  counts
}

// The screen shows this beside the bars, so that nothing drops off the chart unnoticed.
fn tally_after(questions: [Point], marks: [Point], last_day: LastDay) -> Bar {
  claim result.questions + questions.count(point => point.day <= last_day) == questions.size
  claim result.marks + marks.count(point => point.day <= last_day) == marks.size

  Bar {
    day: last_day + 1,
    questions: questions.count(point => point.day > last_day),
    marks: marks.count(point => point.day > last_day),
  }
}

// The highest bars. Of two that tie, the earlier day comes first.
fn peaks_of(bars: [Bar]) -> List<Bar> {
  var peaks = bars.filter(bar => bar.questions + bar.marks > 0)
  peaks.sort_by(bar => -(bar.questions + bar.marks))
  peaks.truncate(peak_count)
  peaks
}

// The threads that add most to a day's bar.
fn sources_of(
  db: State,
  viewer: Viewer,
  questions: [Point],
  marks: [Point],
  day: Day,
) -> List<Source> {
  var shares = Map<Text, Bar>()
  nothing = Bar { day, questions: 0, marks: 0 }
  for point in questions.filter(it => it.day == day) {
    shares.get_or_insert(point.thread_id, nothing).questions += 1
  }

  for point in marks.filter(it => it.day == day) {
    shares.get_or_insert(point.thread_id, nothing).marks += 1
  }

  var largest = shares.map((id, share) => (id, share))
  largest.sort_by(((_, share)) => -(share.questions + share.marks))
  largest.truncate(max_sources)
  largest.map(((id, share)) => Source {
    thread: db.summary(viewer, id),
    was_asked: share.questions > 0,
    marks: share.marks,
  })
}
