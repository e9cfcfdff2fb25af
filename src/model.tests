// Plays generated histories on the real server and on a plain model, and compares the staff's
// chart and each hire's lists and threads. The model saves each day, and moves them one by one when
// a start date changes. The server does neither, so the two are unlikely to share a mistake.
import calls { Edit, Seen }
import time { Date }
import server/scenarios { TestClient, move_clock }
import ../share/days { StartDate, date }
import ../share/topics { Topic }
import ./account
import ./browse { Filter, Status }
import ./confusion { Scope }
import ./curation
import ./front_page
import ./helpers { hire, id_of, mark, question, revise, seen_question, signed_in }
import ./journal
import ./main { play }
import ./marks
import ./merging
import ./replies
import ./shelf { Shelf }
import ./start_dates
import ./state { Question, SeenDuplicate, SeenMerge, SeenQuestion, SeenRetirement, Summary }
import ./threads
import ./time_zone

type Person = Int where 0 <= it <= 4
type Pick = Int where 0 <= it <= 5
type Shift = Int where -9 <= it <= 9
type Hours = Int where 1 <= it <= 23

// With only two topics, threads often share one.
table Subject | topic: Topic {
  pay         | :pay
  office      | :office
}

// None of these changes its clocks.
table Office | zone: Str          | hours_ahead: Int {
  utc        | "UTC"              | 0
  tokyo      | "Asia/Tokyo"       | 9
  honolulu   | "Pacific/Honolulu" | -10
}

type Step =
  | ask(Person, Subject)
  | ask_unnamed(Person, Subject)
  | revise(Pick, Subject, hides_name: Bool)
  | reword(Pick)
  | delete(Pick)
  | reply(Person, Pick)
  | mark(Person, Pick)
  | unmark(Person, Pick)
  | retire_or_restore(Pick)
  | take_down(Pick)
  | merge(Pick, into: Pick)
  | ask_again(Person, Subject, hides_name: Bool, into: Pick)
  | separate(Pick)
  | start_earlier(Person, Shift)
  | move_office(Office)
  | wait(Hours)
  | next_day

// ## The model

// These days go below zero, so that moving a start date back restores them.
data Counted { person: Person, day: Int }

// A duplicate's `is_retired` is kept in step with its main thread's.
data ModelThread {
  id: Text,
  asked: Counted,
  question: Question,
  marks: List<Counted> = [],
  replies: List<Counted> = [],
  is_retired: Bool = false,
  is_taken_down: Bool = false,
  main_id: Text? = none,
}

fn ModelThread.leader_id(self) -> Text { @main_id else @id }

fn ModelThread.is_frozen(self) -> Bool { @is_retired or @main_id is not none }

// Nothing is pinned here. The model in desk.tests has pins, and deletes replies.
fn ModelThread.is_answered(self) -> Bool { @replies.any(it => it.person != @asked.person) }

fn ModelThread.separate(edit self) { (@main_id, @is_retired) = (none, false) }

// `threads` has the oldest first. `hour` counts from the midnight before the scene, in UTC.
data Model {
  reached: List<Int>,
  threads: List<ModelThread> = [],
  office: Office = :utc,
  hour: Int = 9,
}

fn Model.position(self, pick: Pick) -> Int? {
  if @threads.is_empty() { none } else { pick % @threads.size }
}

// The thread, and all that are merged with it.
fn Model.family(self, thread: ModelThread) -> List<ModelThread> {
  @threads.filter(it => it.leader_id() == thread.leader_id())
}

fn Model.leader(self, thread: ModelThread) -> ModelThread {
  @threads.first_where(it => it.id == thread.leader_id()) else panic("its main thread has gone")
}

// The earliest mark of each person who asked none of the family's questions.
fn Model.counted_marks(self, thread: ModelThread) -> List<Counted> {
  family = @family(thread)
  marks =
    family.flat_map(it => it.marks).filter(mark => family.all(it => it.asked.person != mark.person))
  [0, 1, 2, 3, 4].filter_map(person => marks.filter(it => it.person == person).min_by(it => it.day))
}

fn Model.start_earlier(edit self, person: Person, shift: Shift) {
  @reached[person] += shift
  for edit thread in @threads {
    if thread.asked.person == person { thread.asked.day += shift }
    for edit mark in thread.marks {
      if mark.person == person { mark.day += shift }
    }

    for edit reply in thread.replies {
      if reply.person == person { reply.day += shift }
    }
  }
}

// Everyone's day follows the office's clock, and nothing that's filed moves.
fn Model.set_clock(edit self, hour: Int, office: Office) {
  midnights =
    (hour + office.hours_ahead).floor_div(24) - (@hour + @office.hours_ahead).floor_div(24)
  for edit day in @reached { day += midnights }
  @hour = hour
  @office = office
}

// The office's date, that many days from now.
fn Model.date_in(self, day_count: Int) -> Date {
  midnights = (@hour + @office.hours_ahead).floor_div(24)
  date("2027-03-01").plus_days(midnights + day_count) else panic("that's out of range")
}

// ## Taking a step in both

const names: [Str] = ["ann", "bo", "cy", "di", "ed"]

// Steps use this `admin`, and not helpers that sign in, since 20 more sessions would end its own.
data Forum { admin: TestClient, hires: List<TestClient>, model: Model }

// Bo and Di start together, and Ed the day before, so they often meet each other's questions.
fn Forum.new() -> Forum {
  model = Model { reached: [-2, 3, 12, 3, 4] }
  Forum {
    admin: signed_in("admin"),
    hires: List.filled_by(5, i => hire(names[i], model.reached[i])),
    model,
  }
}

fn Forum.take_step(edit self, step: Step) {
  match step {
    :ask(person, subject) => @ask(person, question_on(subject, false))
    :ask_unnamed(person, subject) => @ask(person, question_on(subject, true))
    :revise(pick, subject, hides_name) => @revise(pick, subject, hides_name)
    :reword(pick) => @reword(pick)
    :delete(pick) => @delete(pick)
    :reply(person, pick) => @reply(person, pick)
    :mark(person, pick) => @mark(person, pick)
    :unmark(person, pick) => @unmark(person, pick)
    :retire_or_restore(pick) => @retire_or_restore(pick)
    :take_down(pick) => @take_down(pick)
    :merge(pick, into) => @merge(@model.position(pick) else return, into)
    :ask_again(person, subject, hides_name, into) => {
      @ask(person, question_on(subject, hides_name))
      @merge(@model.threads.size - 1, into)
    }
    :separate(pick) => @separate(pick)
    :start_earlier(person, shift) => @start_earlier(person, shift)
    :move_office(office) => @move_office(office)
    :wait(hours) => @wait(hours)
    :next_day => @wait(24)
  }
}

fn question_on(subject: Subject, hides_name: Bool) -> Question {
  Question { ..question("Why?", subject.topic), hides_name }
}

fn Forum.ask(edit self, person: Person, asking: Question) {
  id = @hires[person].send(Server.threads.ask(asking))
  asked = Counted { person, day: @model.reached[person] }
  @model.threads.push(ModelThread { id, asked, question: asking })
}

fn Forum.revise(edit self, pick: Pick, subject: Subject, hides_name: Bool) {
  edit thread = @model.threads[@model.position(pick) else return]
  revised = Question { ..thread.question, topic: subject.topic, hides_name }
  revising = Server.threads.update(thread.id, Edit.of(thread.question, revised))
  is_refused = @hires[thread.asked.person].send(revising) fails _
  expect is_refused == (thread.is_frozen() and subject.topic != thread.question.topic)
  if not is_refused { thread.question = revised }
}

fn Forum.reword(edit self, pick: Pick) {
  position = @model.position(pick) else return
  is_merged = @model.family(@model.threads[position]).size > 1
  edit thread = @model.threads[position]
  reworded = Question { ..thread.question, title: "{thread.question.title}?" }
  rewording = Server.threads.update(thread.id, Edit.of(thread.question, reworded))
  is_refused = @hires[thread.asked.person].send(rewording) fails _
  has_responses = (thread.replies + thread.marks).any(it => it.person != thread.asked.person)
  expect is_refused == (thread.is_retired or is_merged or has_responses)
  if not is_refused { thread.question = reworded }
}

fn Forum.delete(edit self, pick: Pick) {
  position = @model.position(pick) else return
  thread = @model.threads[position]
  deleting = Server.threads.delete(seen_question(@admin, thread.id))
  is_refused = @hires[thread.asked.person].send(deleting) fails _
  is_merged = @model.family(thread).size > 1
  expect is_refused
    == (thread.is_retired or is_merged or thread.replies.size + thread.marks.size > 0)
  if not is_refused { @model.threads.remove(position) }
}

fn Forum.reply(edit self, person: Person, pick: Pick) {
  day = @model.reached[person]
  edit thread = @model.threads[@model.position(pick) else return]
  is_refused = @hires[person].send(Server.replies.add(thread.id, "Because.")) fails _
  expect is_refused == thread.is_frozen()
  if not is_refused { thread.replies.push(Counted { person, day }) }
}

fn Forum.mark(edit self, person: Person, pick: Pick) {
  (day, position) = (@model.reached[person], @model.position(pick) else return)
  family = @model.family(@model.threads[position])
  edit thread = @model.threads[position]
  is_repeat = family.any(it => it.marks.any(mark => mark.person == person))
  is_refused = @hires[person].send(Server.marks.set(thread.id, true)) fails _
  expect is_refused
    == (family.any(it => it.asked.person == person)
      or thread.main_id is not none
      or thread.is_taken_down
      or (thread.is_retired and not is_repeat))
  if not is_refused and not is_repeat { thread.marks.push(Counted { person, day }) }
}

fn Forum.unmark(edit self, person: Person, pick: Pick) {
  thread = copy @model.threads[@model.position(pick) else return]
  @hires[person].send(Server.marks.set(thread.id, false))
  for edit other in @model.threads {
    if other.leader_id() == thread.leader_id() { other.marks.retain(it => it.person != person) }
  }
}

fn Forum.retire_or_restore(edit self, pick: Pick) {
  thread = copy @model.threads[@model.position(pick) else return]
  retiring = Server.curation.retire(seen_question(@admin, thread.id), "We've moved.")
  restoring = Server.curation.restore(Seen.of(SeenRetirement {
    thread_id: thread.id,
    is_taken_down: thread.is_taken_down,
  }))

  is_refused = @admin.send(if thread.is_retired { restoring } else { retiring }) fails _
  expect is_refused == (thread.main_id is not none)
  for edit other in @model.threads {
    if is_refused or other.leader_id() != thread.id { continue }
    other.is_retired = not thread.is_retired
    other.is_taken_down = false
  }
}

fn Forum.take_down(edit self, pick: Pick) {
  thread = copy @model.threads[@model.position(pick) else return]
  taking_down = Server.curation.take_down(seen_question(@admin, thread.id), "It's private.")
  is_refused = @admin.send(taking_down) fails _
  expect is_refused == thread.is_taken_down
  for edit other in @model.threads {
    if other.main_id == thread.id { other.main_id = none }  // If it was retired, it stays so.
    if other.id == thread.id {
      (other.main_id, other.is_retired, other.is_taken_down) = (none, true, true)
    }
  }
}

fn Forum.merge(edit self, position: Int, into: Pick) {
  (first, main) =
    (copy @model.threads[position], copy @model.threads[@model.position(into) else return])
  seen = SeenMerge {
    duplicate: SeenQuestion { id: first.id, question: first.question },
    main: SeenQuestion { id: main.id, question: main.question },
  }

  is_refused = @admin.send(Server.merging.merge(Seen.of(seen))) fails _
  expect is_refused == (first.id == main.id or first.is_frozen() or main.is_frozen())
  for edit other in @model.threads {
    if not is_refused and other.leader_id() == first.id { other.main_id = main.id }
  }
}

fn Forum.separate(edit self, pick: Pick) {
  edit thread = @model.threads[@model.position(pick) else return]
  seen = SeenDuplicate { id: thread.id, main_id: thread.leader_id() }
  is_refused = @admin.send(Server.merging.separate(Seen.of(seen))) fails _
  expect is_refused == (thread.main_id is none)
  if not is_refused { thread.separate() }
}

fn Forum.start_earlier(edit self, person: Person, shift: Shift) {
  was = @hires[person].send(Server.account.me()).stage?.start_date
  now = StartDate(was?.plus_days(-shift) else panic("every hire has a start date"))
  change = Edit<StartDate?>.of(was, now)
  _ = @admin.send(Server.start_dates.set(id_of(@admin, names[person]), change))
  @model.start_earlier(person, shift)
}

fn Forum.move_office(edit self, office: Office) {
  _ = @admin.send(Server.time_zone.set(Edit<Text>.of(@model.office.zone, office.zone)))
  @model.set_clock(@model.hour, office)
}

fn Forum.wait(edit self, hours: Int) {
  move_clock(1h * hours)
  @model.set_clock(@model.hour + hours, @model.office)

  // A session lasts 30 days.
  if @model.hour % (20 * 24) < hours {
    @admin = signed_in("admin")
    @hires = names.map(name => signed_in(name))
  }
}

// ## Comparing them

fn Forum.compare_chart(self, topic: Topic?, skips_retired: Bool) {
  covered = @model.threads.filter(it => {
    it.main_id is none
      and (topic is none or topic == it.question.topic)
      and not (skips_retired and it.is_retired)
  })

  chart = @admin.send(Server.confusion.chart(Scope { last_day: 14, topic, skips_retired }, none))
  expect chart.bars.size == 15
  for day, bar in chart.bars + [chart.later] {
    expect bar.questions
      == covered.sum(it => @model.family(it).count(one => one.asked.day.clamp(0, 15) == day))
    expect bar.marks
      == covered.sum(it => @model.counted_marks(it).count(mark => mark.day.clamp(0, 15) == day))
  }

  // Behind the highest bar are the 25 threads that add most to it. A tie may go either way.
  open_day = chart.open_day else return
  shares = covered.map(it => {
    questions = @model.family(it).count(one => max(0, one.asked.day) == open_day)
    (it.id, Int(questions), @model.counted_marks(it).count(mark => max(0, mark.day) == open_day))
  })

  totals = shares.map(((_, questions, count)) => questions + count).filter(total => total > 0)
  expect chart.sources.map(it => it.questions + it.marks)
    == totals.sorted().reversed()[..min(25, totals.size)]
  expect chart.sources.all(it => shares.has((it.thread.id, Int(it.questions), Int(it.marks))))
  expect Set.of(chart.sources.map(it => it.thread.id)).size == chart.sources.size
}

test "the chart matches a plain model, after any history" (steps: [Step; 48]) with scenarios {
  set_time_limit(2m)
  play(() => {
    var forum = Forum()
    for step in steps { forum.take_step(step) }
    for topic in [none, some(Topic.pay), some(Topic.office)] {
      for skips_retired in [false, true] { forum.compare_chart(topic, skips_retired) }
    }
  })
}

// A question as one hire sees it, with the facts of the main thread that's `shown` for it. `marks`
// leaves out their own.
data Card {
  id: Text,
  day: Int,
  is_mine: Bool,
  is_alongside: Bool,
  shown: (Text, Int),
  marks: Int,
  my_mark_day: Int?,
  is_answered: Bool,
  is_retired: Bool,
}

fn Card.has_status(self, status: Status) -> Bool {
  @is_retired == (status is :retired) and not (status is :unanswered and @is_answered)
}

// The newest come first, and then those whose names are hidden, by their ids.
fn Model.cards_for(self, reader: Person) -> List<Card> {
  readable = @threads.filter(it => not it.is_kept_from(reader))
  named = readable.filter(it => not it.is_hidden_from(reader)).reversed()
  unnamed = readable.filter(it => it.is_hidden_from(reader)).sorted_by(it => copy it.id)
  (named + unnamed).map(it => {
    (main, marks) = (@leader(it), @counted_marks(it))
    Card {
      id: it.id,
      day: max(0, it.asked.day),
      is_mine: it.asked.person == reader,
      is_alongside: not it.is_hidden_from(reader) and @reached[it.asked.person] <= @reached[reader],
      shown: (main.id, max(0, main.asked.day)),
      marks: marks.count(mark => mark.person != reader),
      my_mark_day: marks.first_where(mark => mark.person == reader).map(mark => max(0, mark.day)),
      is_answered: main.is_answered(),
      is_retired: it.is_retired,
    }
  })
}

// Leaves out the cards of any main thread that's among `others`.
fn apart_from(cards: [Card], others: [Card]) -> List<Card> {
  cards.filter(card => others.all(other => other.shown != card.shown))
}

fn ModelThread.is_hidden_from(self, reader: Person) -> Bool {
  @question.hides_name and @asked.person != reader
}

fn ModelThread.is_kept_from(self, reader: Person) -> Bool {
  @is_taken_down and @asked.person != reader
}

fn compare_list(shown: [Summary], cards: [Card]) {
  expect shown.map(it => (it.id, Int(it.day))) == cards.map(it => (it.id, it.day))
}

// Each main thread takes the first place that any of its questions has.
fn compare_shelf(shelf: Shelf, cards: [Card], room: Int) {
  var mains = List<(Text, Int)>()
  for card in cards {
    if not mains.has(card.shown) { mains.push(card.shown) }
  }

  expect shelf.total == mains.size
  expect shelf.threads.map(it => (it.id, Int(it.day))) == mains[..min(room, mains.size)]
}

fn Forum.compare_front_page(self, reader: Person) {
  page = @hires[reader].send(Server.front_page.mine()) else panic("every hire has a front page")
  today = max(0, @model.reached[reader])
  current = @model.cards_for(reader).filter(it => not it.is_retired)
  cards = apart_from(current, current.filter(it => it.is_mine))
  ranked = cards.sorted_by(it => -it.marks)
  near =
    ranked.filter(it => it.day == today) + ranked.filter(it => it.day - today is -2 | -1 | 1 | 2)
  earlier = near.filter(it => not it.is_alongside)
  compare_shelf(page.around, earlier, 8)
  compare_shelf(page.alongside, apart_from(near, earlier), 4)
  compare_shelf(page.unanswered, cards.filter(it => it.day <= today - 3 and not it.is_answered), 3)

  expect page.week.size == 7
  for offset, coming in page.week {
    day = today + 1 + offset
    expect coming.day == day and coming.date == @model.date_in(day - @model.reached[reader])
    sooner = ranked.filter(it => today < it.day < day)
    compare_shelf(coming.shelf, apart_from(ranked.filter(it => it.day == day), sooner), 2)
  }
}

fn Forum.compare_other_lists(self, reader: Person) {
  cards = @model.cards_for(reader)
  mains = cards.filter(it => it.id == it.shown.0)
  for status in Status.all {
    listed = mains.filter(it => it.has_status(status))
    asked_on = Set.of(cards.filter(it => it.has_status(status)).map(it => (it.shown.0, it.day)))
    results = @hires[reader].send(Server.browse.list(Filter { status }, 1))
    expect results.total == listed.size and results.calendar.sum(it => it.count) == asked_on.size
    compare_list(
      results.threads,
      listed.sorted_by(it => (it.day, -it.marks))[..min(20, listed.size)],
    )
  }

  yours = @hires[reader].send(Server.journal.mine())
  compare_list(yours.asked, cards.filter(it => it.is_mine).sorted_by(it => -it.day))
  marked = mains.filter(it => it.my_mark_day is not none).sorted_by(it => -(it.my_mark_day else 0))
  compare_list(yours.marked, marked)
}

test "each hire's lists match a plain model, throughout any history" (steps: [Step; 48])
    with scenarios {
  set_time_limit(2m)
  play(() => {
    var forum = Forum()
    for count, step in steps {
      forum.take_step(step)
      if count % 4 != 3 { continue }
      for reader in 0..=4 {
        forum.compare_front_page(reader)
        forum.compare_other_lists(reader)
      }
    }
  })
}

// The question, the replies and the names that the reader sees on the thread's page.
fn ModelThread.texts_for(self, reader: Person) -> List<Text> {
  var texts: List<Text> = [@question.title.lower_ascii()]
  if not @replies.is_empty() { texts.push("because.") }
  for post in [@asked] + @replies {
    if post.person != @asked.person or not @is_hidden_from(reader) {
      texts.push(names[post.person])
    }
  }

  texts
}

fn Forum.compare_search(self, reader: Person, words: [Str], status: Status) {
  matching = @model.threads.filter(thread => {
    words.all(word => thread.texts_for(reader).any(text => text.contains(word)))
  })

  cards = @model.cards_for(reader).filter(card => {
    card.has_status(status) and matching.any(it => it.leader_id() == card.shown.0)
  })

  listed = cards.filter(it => it.id == it.shown.0).sorted_by(it => (it.day, -it.marks))
  asked_on = Set.of(cards.map(it => (it.shown.0, it.day)))
  results = @hires[reader].send(Server.browse.list(Filter { search: words.join(" "), status }, 1))
  expect results.total == listed.size and results.calendar.sum(it => it.count) == asked_on.size
  compare_list(results.threads, listed[..min(20, listed.size)])
}

test "each hire's searches match a plain model, after any history" (steps: [Step; 48])
    with scenarios {
  set_time_limit(2m)
  play(() => {
    var forum = Forum()
    for step in steps { forum.take_step(step) }
    for reader in 0..=4 {
      for name in names {
        // A "d" is part of two names, and a "c" is part of one name and of every reply.
        for other in ["why", "because", "bo", "d", "c"] {
          forum.compare_search(reader, [name, other], :current)
        }

        forum.compare_search(reader, [name], :retired)
      }
    }
  })
}

// Each reply is there, oldest first, with its writer's name and the day that they had reached.
// Where the asker is hidden, so is every reply's day.
fn Forum.compare_thread(self, thread: ModelThread, reader: Person) {
  if thread.is_kept_from(reader) {
    expect @hires[reader].send(Server.threads.page(thread.id)) fails e and e.kind is :not_found
    return
  }

  page = @hires[reader].send(Server.threads.page(thread.id))
  expect page.summary.day == max(0, thread.asked.day) and page.replies.size == thread.replies.size
  expect page.main?.id == thread.main_id
    and (page.summary.retirement is not none) == thread.is_retired
  expect page.summary.mark_count
    == if thread.main_id is none { @model.counted_marks(thread).size } else { 0 }
  duplicates = @model.threads.filter(it => it.main_id == thread.id)
  expect page.summary.duplicates.map(it => (Int(it.day), it.id))
    == duplicates.map(it => (max(0, it.asked.day), it.id)).sorted()

  for at, reply in thread.replies {
    author = page.replies[at].author
    if not thread.is_hidden_from(reader) {
      expect author?.name == names[reply.person] and author?.day == max(0, reply.day)
    } else if reply.person == thread.asked.person {
      expect author is none
    } else {
      expect author?.name == names[reply.person] and author?.day is none
    }
  }
}

test "each thread matches a plain model, after any history" (steps: [Step; 48]) with scenarios {
  set_time_limit(2m)
  play(() => {
    var forum = Forum()
    for step in steps { forum.take_step(step) }
    for thread in forum.model.threads {
      for reader in 0..=4 { forum.compare_thread(thread, reader) }
    }
  })
}
