// Plays generated histories on the real server and on a plain model, and compares the staff's
// chart and each hire's lists and threads. The model saves each day, and moves them one by one when
// a start date changes. The server does neither, so the two are unlikely to share a mistake.
import calls { Edit }
import time { Date }
import server/scenarios { TestClient, move_clock }
import ../share/days { date, StartDate }
import ../share/topics { Topic }
import ./account { signed_in }
import ./browse { Filter, Status }
import ./confusion { Scope }
import ./curation { restoring }
import ./front_page { Shelf }
import ./journal
import ./main { play }
import ./marks
import ./people { id_of }
import ./replies
import ./start_dates { hire }
import ./state { Question, Summary }
import ./threads { question, seen_question }
import ./time_zone

type Person = Int where 0 <= it <= 4
type Pick = Int where 0 <= it <= 5
type Shift = Int where -9 <= it <= 9
type Hours = Int where 1 <= it <= 23

// With only two topics, threads often share one.
table Subject | topic: Topic {
  pay         | :pay
  office      | :office
}

// None of these changes its clocks.
table Office | zone: Str          | hours_ahead: Int {
  utc        | "UTC"              | 0
  tokyo      | "Asia/Tokyo"       | 9
  honolulu   | "Pacific/Honolulu" | -10
}

type Step =
  | ask(Person, Subject)
  | ask_unnamed(Person, Subject)
  | revise(Pick, Subject, hides_name: Bool)
  | reword(Pick)
  | delete(Pick)
  | reply(Person, Pick)
  | mark(Person, Pick)
  | unmark(Person, Pick)
  | retire_or_restore(Pick)
  | take_down(Pick)
  | start_earlier(Person, Shift)
  | move_office(Office)
  | wait(Hours)
  | next_day

// ## The model

// These days go below zero, so that moving a start date back restores them.
data Counted { person: Person, day: Int }

data ModelThread {
  id: Text,
  asked: Counted,
  question: Question,
  marks: List<Counted> = [],
  replies: List<Counted> = [],
  is_retired: Bool = false,
  is_taken_down: Bool = false,
}

// `threads` has the oldest first. `hour` counts from the midnight before the scene, in UTC.
data Model {
  reached: List<Int>,
  threads: List<ModelThread> = [],
  office: Office = :utc,
  hour: Int = 9,
}

fn Model.position(self, pick: Pick) -> Int? {
  if @threads.is_empty() { none } else { pick % @threads.size }
}

fn Model.start_earlier(edit self, person: Person, shift: Shift) {
  @reached[person] += shift
  for edit thread in @threads {
    if thread.asked.person == person { thread.asked.day += shift }
    for edit mark in thread.marks {
      if mark.person == person { mark.day += shift }
    }

    for edit reply in thread.replies {
      if reply.person == person { reply.day += shift }
    }
  }
}

// Everyone's day follows the office's clock, and nothing that's filed moves.
fn Model.set_clock(edit self, hour: Int, office: Office) {
  midnights =
    (hour + office.hours_ahead).floor_div(24) - (@hour + @office.hours_ahead).floor_div(24)
  for edit day in @reached { day += midnights }
  @hour = hour
  @office = office
}

// The office's date, that many days from now.
fn Model.date_in(self, day_count: Int) -> Date {
  midnights = (@hour + @office.hours_ahead).floor_div(24)
  date("2027-03-01").plus_days(midnights + day_count) else panic("that's out of range")
}

// ## Taking a step in both

const names: [Str] = ["ann", "bo", "cy", "di", "ed"]

data Forum { admin: TestClient, hires: List<TestClient>, model: Model }

// Bo and Di start together, and Ed the day before, so they often meet each other's questions.
fn Forum.new() -> Forum {
  model = Model { reached: [-2, 3, 12, 3, 4] }
  Forum {
    admin: signed_in("admin"),
    hires: List.filled_by(5, i => hire(names[i], model.reached[i])),
    model,
  }
}

fn Forum.take_step(edit self, step: Step) {
  match step {
    :ask(person, subject) => @ask(person, question_on(subject, false))
    :ask_unnamed(person, subject) => @ask(person, question_on(subject, true))
    :revise(pick, subject, hides_name) => @revise(pick, subject, hides_name)
    :reword(pick) => @reword(pick)
    :delete(pick) => @delete(pick)
    :reply(person, pick) => @reply(person, pick)
    :mark(person, pick) => @mark(person, pick)
    :unmark(person, pick) => @unmark(person, pick)
    :retire_or_restore(pick) => @retire_or_restore(pick)
    :take_down(pick) => @take_down(pick)
    :start_earlier(person, shift) => @start_earlier(person, shift)
    :move_office(office) => @move_office(office)
    :wait(hours) => @wait(hours)
    :next_day => @wait(24)
  }
}

fn question_on(subject: Subject, hides_name: Bool) -> Question {
  Question { ..question("Why?", subject.topic), hides_name }
}

fn Forum.ask(edit self, person: Person, asking: Question) {
  id = @hires[person].send(Server.threads.ask(asking))
  asked = Counted { person, day: @model.reached[person] }
  @model.threads.push(ModelThread { id, asked, question: asking })
}

fn Forum.revise(edit self, pick: Pick, subject: Subject, hides_name: Bool) {
  edit thread = @model.threads[@model.position(pick) else return]
  revised = Question { ..thread.question, topic: subject.topic, hides_name }
  revising = Server.threads.update(thread.id, Edit.of(thread.question, revised))
  is_refused = @hires[thread.asked.person].send(revising) fails _
  expect is_refused == (thread.is_retired and subject.topic != thread.question.topic)
  if not is_refused { thread.question = revised }
}

fn Forum.reword(edit self, pick: Pick) {
  edit thread = @model.threads[@model.position(pick) else return]
  reworded = Question { ..thread.question, title: "{thread.question.title}?" }
  rewording = Server.threads.update(thread.id, Edit.of(thread.question, reworded))
  is_refused = @hires[thread.asked.person].send(rewording) fails _
  has_responses = (thread.replies + thread.marks).any(it => it.person != thread.asked.person)
  expect is_refused == (thread.is_retired or has_responses)
  if not is_refused { thread.question = reworded }
}

fn Forum.delete(edit self, pick: Pick) {
  position = @model.position(pick) else return
  thread = @model.threads[position]
  deleting = Server.threads.delete(seen_question(@admin, thread.id))
  is_refused = @hires[thread.asked.person].send(deleting) fails _
  expect is_refused == (thread.is_retired or thread.replies.size + thread.marks.size > 0)
  if not is_refused { @model.threads.remove(position) }
}

fn Forum.reply(edit self, person: Person, pick: Pick) {
  day = @model.reached[person]
  edit thread = @model.threads[@model.position(pick) else return]
  is_refused = @hires[person].send(Server.replies.add(thread.id, "Because.")) fails _
  expect is_refused == thread.is_retired
  if not is_refused { thread.replies.push(Counted { person, day }) }
}

fn Forum.mark(edit self, person: Person, pick: Pick) {
  day = @model.reached[person]
  edit thread = @model.threads[@model.position(pick) else return]
  is_repeat = thread.marks.any(it => it.person == person)
  is_refused = @hires[person].send(Server.marks.set(thread.id, true)) fails _
  expect is_refused
    == (thread.asked.person == person
      or thread.is_taken_down
      or (thread.is_retired and not is_repeat))
  if not is_refused and not is_repeat { thread.marks.push(Counted { person, day }) }
}

fn Forum.unmark(edit self, person: Person, pick: Pick) {
  edit thread = @model.threads[@model.position(pick) else return]
  @hires[person].send(Server.marks.set(thread.id, false))
  thread.marks.retain(it => it.person != person)
}

fn Forum.retire_or_restore(edit self, pick: Pick) {
  edit thread = @model.threads[@model.position(pick) else return]
  if thread.is_retired {
    @admin.send(restoring(thread.id))
  } else {
    @admin.send(Server.curation.retire(seen_question(@admin, thread.id), "We've moved."))
  }

  thread.is_retired = not thread.is_retired
  thread.is_taken_down = false
}

fn Forum.take_down(edit self, pick: Pick) {
  edit thread = @model.threads[@model.position(pick) else return]
  taking_down = Server.curation.take_down(seen_question(@admin, thread.id), "It's private.")
  is_refused = @admin.send(taking_down) fails _
  expect is_refused == thread.is_taken_down
  thread.is_retired = true
  thread.is_taken_down = true
}

fn Forum.start_earlier(edit self, person: Person, shift: Shift) {
  was = @hires[person].send(Server.account.me()).stage?.start_date
  now = StartDate(was?.plus_days(-shift) else panic("every hire has a start date"))
  change = Edit<StartDate?>.of(was, now)
  _ = @admin.send(Server.start_dates.set(id_of(@admin, names[person]), change))
  @model.start_earlier(person, shift)
}

fn Forum.move_office(edit self, office: Office) {
  _ = @admin.send(Server.time_zone.set(Edit<Text>.of(@model.office.zone, office.zone)))
  @model.set_clock(@model.hour, office)
}

fn Forum.wait(edit self, hours: Int) {
  move_clock(1h * hours)
  @model.set_clock(@model.hour + hours, @model.office)

  // A session lasts 30 days.
  if @model.hour % (20 * 24) < hours {
    @admin = signed_in("admin")
    @hires = names.map(name => signed_in(name))
  }
}

// ## Comparing them

fn Forum.compare_chart(self, topic: Topic?, skips_retired: Bool) {
  covered = @model.threads.filter(it => {
    (topic is none or topic == it.question.topic) and not (skips_retired and it.is_retired)
  })

  chart = @admin.send(Server.confusion.chart(Scope { last_day: 14, topic, skips_retired }, none))
  expect chart.bars.size == 15
  for day, bar in chart.bars + [chart.later] {
    expect bar.questions == covered.count(it => it.asked.day.clamp(0, 15) == day)
    expect bar.marks == covered.sum(it => it.marks.count(mark => mark.day.clamp(0, 15) == day))
  }

  // Behind the highest bar are the 25 threads that add most to it. A tie may go either way.
  open_day = chart.open_day else return
  shares = covered.map(it => {
    (
      it.id,
      Int(max(0, it.asked.day) == open_day),
      it.marks.count(mark => max(0, mark.day) == open_day),
    )
  })

  totals = shares.map(((_, questions, count)) => questions + count).filter(total => total > 0)
  expect chart.sources.map(it => it.questions + it.marks)
    == totals.sorted().reversed()[..min(25, totals.size)]
  expect chart.sources.all(it => shares.has((it.thread.id, Int(it.questions), Int(it.marks))))
  expect Set.of(chart.sources.map(it => it.thread.id)).size == chart.sources.size
}

test "the chart matches a plain model, after any history" (steps: [Step; 48]) with scenarios {
  set_time_limit(2m)
  play(() => {
    var forum = Forum()
    for step in steps { forum.take_step(step) }
    for topic in [none, some(Topic.pay), some(Topic.office)] {
      for skips_retired in [false, true] { forum.compare_chart(topic, skips_retired) }
    }
  })
}

// A thread as one hire sees it. `marks` leaves out their own.
data Card {
  id: Text,
  day: Int,
  marks: Int,
  my_mark_day: Int?,
  is_mine: Bool,
  is_alongside: Bool,
  has_replies: Bool,
  is_retired: Bool,
}

// The newest come first, and then those whose names are hidden, by their ids.
fn Model.cards_for(self, reader: Person) -> List<Card> {
  readable = @threads.filter(it => not it.is_kept_from(reader))
  named = readable.filter(it => not it.is_hidden_from(reader)).reversed()
  unnamed = readable.filter(it => it.is_hidden_from(reader)).sorted_by(it => copy it.id)
  (named + unnamed).map(it => Card {
    id: it.id,
    day: max(0, it.asked.day),
    marks: it.marks.count(mark => mark.person != reader),
    my_mark_day: it.marks.first_where(mark => mark.person == reader).map(mark => max(0, mark.day)),
    is_mine: it.asked.person == reader,
    is_alongside: not it.is_hidden_from(reader) and @reached[it.asked.person] <= @reached[reader],
    has_replies: not it.replies.is_empty(),
    is_retired: it.is_retired,
  })
}

fn ModelThread.is_hidden_from(self, reader: Person) -> Bool {
  @question.hides_name and @asked.person != reader
}

fn ModelThread.is_kept_from(self, reader: Person) -> Bool {
  @is_taken_down and @asked.person != reader
}

fn compare_list(shown: [Summary], cards: [Card]) {
  expect shown.map(it => (it.id, Int(it.day))) == cards.map(it => (it.id, it.day))
}

fn compare_shelf(shelf: Shelf, cards: [Card], room: Int) {
  expect shelf.total == cards.size
  compare_list(shelf.threads, cards[..min(room, cards.size)])
}

fn Forum.compare_front_page(self, reader: Person) {
  page = @hires[reader].send(Server.front_page.mine()) else panic("every hire has a front page")
  today = max(0, @model.reached[reader])
  cards = @model.cards_for(reader).filter(it => not it.is_mine and not it.is_retired)
  ranked = cards.sorted_by(it => -it.marks)
  near =
    ranked.filter(it => it.day == today) + ranked.filter(it => it.day - today is -2 | -1 | 1 | 2)
  compare_shelf(page.around, near.filter(it => not it.is_alongside), 8)
  compare_shelf(page.alongside, near.filter(it => it.is_alongside), 4)
  compare_shelf(page.unanswered, cards.filter(it => it.day <= today - 3 and not it.has_replies), 3)

  expect page.week.size == 7
  for offset, coming in page.week {
    day = today + 1 + offset
    expect coming.day == day and coming.date == @model.date_in(day - @model.reached[reader])
    compare_shelf(coming.shelf, ranked.filter(it => it.day == day), 2)
  }
}

fn Forum.compare_other_lists(self, reader: Person) {
  cards = @model.cards_for(reader)
  for status in [Status.current, Status.retired] {
    listed = cards.filter(it => it.is_retired == (status is :retired))
    results = @hires[reader].send(Server.browse.list(Filter { status }, 1))
    expect results.total == listed.size and results.calendar.sum(it => it.count) == listed.size
    compare_list(
      results.threads,
      listed.sorted_by(it => (it.day, -it.marks))[..min(20, listed.size)],
    )
  }

  yours = @hires[reader].send(Server.journal.mine())
  compare_list(yours.asked, cards.filter(it => it.is_mine).sorted_by(it => -it.day))
  marked = cards.filter(it => it.my_mark_day is not none).sorted_by(it => -(it.my_mark_day else 0))
  compare_list(yours.marked, marked)
}

test "each hire's lists match a plain model, throughout any history" (steps: [Step; 48])
    with scenarios {
  set_time_limit(2m)
  play(() => {
    var forum = Forum()
    for count, step in steps {
      forum.take_step(step)
      if count % 4 != 3 { continue }
      for reader in 0..=4 {
        forum.compare_front_page(reader)
        forum.compare_other_lists(reader)
      }
    }
  })
}

// Each reply is there, oldest first, with its writer's name and the day that they had reached.
// Where the asker is hidden, so is every reply's day.
fn Forum.compare_thread(self, thread: ModelThread, reader: Person) {
  if thread.is_kept_from(reader) {
    expect @hires[reader].send(Server.threads.page(thread.id)) fails e and e.kind is :not_found
    return
  }

  page = @hires[reader].send(Server.threads.page(thread.id))
  expect page.summary.day == max(0, thread.asked.day) and page.replies.size == thread.replies.size
  for at, reply in thread.replies {
    author = page.replies[at].author
    if not thread.is_hidden_from(reader) {
      expect author?.name == names[reply.person] and author?.day == max(0, reply.day)
    } else if reply.person == thread.asked.person {
      expect author is none
    } else {
      expect author?.name == names[reply.person] and author?.day is none
    }
  }
}

test "each thread matches a plain model, after any history" (steps: [Step; 48]) with scenarios {
  set_time_limit(2m)
  play(() => {
    var forum = Forum()
    for step in steps { forum.take_step(step) }
    for thread in forum.model.threads {
      for reader in 0..=4 { forum.compare_thread(thread, reader) }
    }
  })
}
