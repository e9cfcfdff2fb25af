// Plays generated histories on the real server and on a plain model, and compares the staff's
// chart. The model saves each day, and moves them one by one when a start date changes. The server
// does neither, so the two are unlikely to share a mistake.
import calls { Edit }
import server/scenarios { TestClient, move_clock }
import ../share/days { date, StartDate }
import ./account { signed_in }
import ./confusion { Scope }
import ./main { play }
import ./marks
import ./people { id_of }
import ./start_dates { hire }
import ./threads { asked }

type Person = Int where 0 <= it <= 2
type Pick = Int where 0 <= it <= 5
type Shift = Int where -9 <= it <= 9

type Step =
  | ask(Person)
  | mark(Person, Pick)
  | unmark(Person, Pick)
  | start_earlier(Person, Shift)
  | next_day

// These days go below zero, so that moving a start date back restores them.
data Counted { person: Person, thread_id: Text, day: Int }
data Model { reached: List<Int>, questions: List<Counted> = [], marks: List<Counted> = [] }

fn Model.thread(self, pick: Pick) -> Counted? {
  if @questions.is_empty() { none } else { @questions[pick % @questions.size] }
}

fn Model.start_earlier(edit self, person: Person, shift: Shift) {
  @reached[person] += shift
  for edit question in @questions {
    if question.person == person { question.day += shift }
  }

  for edit mark in @marks {
    if mark.person == person { mark.day += shift }
  }
}

const names: [Str] = ["ann", "bo", "cy"]

fn take_step(edit model: Model, hires: [TestClient], step: Step) {
  match step {
    :ask(person) => {
      thread_id = asked(hires[person], "Why?")
      model.questions.push(Counted { person, thread_id, day: model.reached[person] })
    }
    :mark(person, pick) => {
      Counted { person: asker, thread_id, .. } = model.thread(pick) else return
      is_refused = hires[person].send(Server.marks.set(thread_id, true)) fails _
      expect is_refused == (asker == person)
      if is_refused or model.marks.any(it => it.person == person and it.thread_id == thread_id) {
        return
      }

      model.marks.push(Counted { person, thread_id, day: model.reached[person] })
    }
    :unmark(person, pick) => {
      thread = model.thread(pick) else return
      hires[person].send(Server.marks.set(thread.thread_id, false))
      model.marks.retain(it => it.person != person or it.thread_id != thread.thread_id)
    }
    :start_earlier(person, shift) => {
      admin = signed_in("admin")
      was = hires[person].send(Server.account.me()).stage?.start_date
      now = StartDate(was?.plus_days(-shift) else panic("every hire has a start date"))
      _ = admin.send(
        Server.start_dates.set(id_of(admin, names[person]), Edit<StartDate?>.of(was, now))
      )
      model.start_earlier(person, shift)
    }
    :next_day => {
      move_clock(24h)
      for edit day in model.reached { day += 1 }
    }
  }
}

test "the chart matches a plain model, after any history" (steps: [Step; 24]) with scenarios {
  set_time_limit(2m)
  play(() => {
    var model = Model { reached: [-2, 3, 12] }
    hires = List.filled_by(3, i => hire(names[i], model.reached[i]))
    for step in steps { take_step(edit model, hires, step) }

    scope = Scope { last_day: 14, topic: none, skips_retired: false }
    chart = signed_in("admin").send(Server.confusion.chart(scope, none))
    for day, bar in chart.bars + [chart.later] {
      expect bar.questions == model.questions.count(it => it.day.clamp(0, 15) == day)
      expect bar.marks == model.marks.count(it => it.day.clamp(0, 15) == day)
    }
  })
}
