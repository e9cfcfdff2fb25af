// The helpers that scenes share, so that no feature's tests import another's. main.tests starts the
// server for them.
//
// `Server.FILE.NAME(…)` makes the call that the page would. A client's `send` sends it and returns
// the result, or fails as it would on the page. `post_call` returns the whole reply.
import calls { Edit, Seen }
import test_tabs { BrowserTab }
import server/scenarios {
  Checkpoint, Reply, TestClient, anonymous, as_user, becomes_true, checkpoint, last_as_reply,
}
import ../share/days { StartDate, date }
import ../share/joining { anyone_may_join }
import ../share/topics { Topic }
import ./account
import ./browse { Filter }
import ./confusion { Scope }
import ./curation
import ./marks
import ./merging
import ./people
import ./replies
import ./reset
import ./roles { Role }
import ./start_dates
import ./state {
  Question, ReplyText, SeenAnswer, SeenDuplicate, SeenMerge, SeenQuestion, SeenReply,
  SeenRetirement, Summary,
}
import ./threads

// ## People

// Returns someone who has reached `day` when the scene begins, on Monday 2027-03-01.
pub fn hire(name: Str, day: Int, full_name: Str? = none) -> TestClient {
  start = date("2027-03-01").plus_days(1 - day) else panic("that's out of range")
  invited(name, start_date: StartDate(start), full_name: full_name).0
}

// Returns someone whom the admin has invited, and their account's id. Their address is made from
// `name`, which is also what others are shown unless there's a `full_name`.
pub fn invited(
  name: Str,
  role: Role = :member,
  start_date: StartDate? = none,
  full_name: Str? = none,
) -> (TestClient, Text) {
  (admin, since) = (signed_in("admin"), checkpoint())
  id = admin.send(Server.people.invite(full_name else name, "{name}@example.com", role, start_date))
  anonymous().send(Server.reset.set_password(mailed_code(name, since), "a-password"))
  (signed_in(name), id)
}

pub fn joined(name: Str) -> TestClient {
  if not anyone_may_join { return invited(name).0 }
  since = checkpoint()
  _ = post_join(name, none)
  as_user(name).with_login(post_join(name, mailed_code(name, since)))
}

pub fn post_join(name: Str, code: Text?) -> Reply {
  anonymous().post_call(Server.account.join(name, "{name}@example.com", "a-password", code))
}

// Returns the code in the newest mail to them, which starts with that or with a link that ends in
// it.
pub fn mailed_code(name: Str, since: Checkpoint) -> Text {
  to_them: Text = "MAIL {name.lower_ascii()}@example.com"
  expect becomes_true(20s, () => not since.outgoing_calls(to_them).is_empty())
  line = copy last_as_reply(since.outgoing_calls(to_them)).body.lines()[0]
  Text(line.cut('#').1 else line)
}

// The settings in `play` add an admin, who is `signed_in("admin")`.
pub fn signed_in(name: Str) -> TestClient {
  signing_in = Server.account.sign_in("{name}@example.com", "a-password")
  as_user(name).with_login(anonymous().post_call(signing_in))
}

pub fn sign_in_by_form(tab: BrowserTab, name: Str, password: Str) {
  tab.type("Email", "{name}@example.com")
  tab.type("Password", password)
  tab.click("Sign in")
}

pub fn id_of(staff: TestClient, name: Str) -> Text {
  everyone = staff.send(Server.people.list())
  copy (everyone.first_where(it => it.email == "{name}@example.com") else panic("not listed")).id
}

pub fn set_date(person_id: Str, was: Str?, now: Str) -> calls.ExportCall<StartDate?> {
  change = Edit<StartDate?>.of(was.map(text => StartDate(date(text))), StartDate(date(now)))
  Server.start_dates.set(person_id, change)
}

// ## What hires do

pub fn question(title: Str, topic: Topic = :tools) -> Question {
  Question { title, details: "", topic, hides_name: false }
}

pub fn unnamed(title: Str) -> Question { Question { ..question(title), hides_name: true } }

// Returns the new thread's id.
pub fn asked(asker: TestClient, title: Str, topic: Topic = :tools) -> Text {
  asker.send(Server.threads.ask(question(title, topic)))
}

// Changes a question as its editor would, starting from what's saved.
pub fn revise(asker: TestClient, id: Str, change: fn(edit Question)) {
  saved = asker.send(Server.threads.page(id)).question
  var typed = copy saved
  change(edit typed)
  answer = asker.send(Server.threads.update(id, Edit.of(saved, typed)))
  expect answer == typed
}

pub fn replied(author: TestClient, thread_id: Str, text: Str) -> SeenReply {
  author.send(Server.replies.add(thread_id, text))
  reply = author.send(Server.threads.page(thread_id)).replies.first_where(it => it.text == text)
  SeenReply { thread_id, id: reply?.id else panic("it isn't listed"), text }
}

pub fn rewording(reply: SeenReply) -> calls.ExportCall<ReplyText> {
  Server.replies.update(reply.thread_id, reply.id, Edit.of(reply.text, "Never."))
}

pub fn mark(reader: TestClient, thread_id: Str) { reader.send(Server.marks.set(thread_id, true)) }

// Ann asks on her day 12, and Bo marks it and replies on his day 14. Returns the thread's id.
pub fn discuss_door_codes(ann: TestClient, bo: TestClient) -> Text {
  id = asked(ann, "Is my door code 4417?")
  mark(bo, id)
  _ = replied(bo, id, "Mine is 9902.")
  id
}

// ## What staff do

pub fn pin(reply: SeenReply, is_pinned: Bool = true) {
  staff = signed_in("admin")
  staff.send(Server.curation.set_pinned(seen_answer(staff, reply), is_pinned))
}

pub fn retire_thread(id: Str) {
  staff = signed_in("admin")
  staff.send(Server.curation.retire(seen_question(staff, id), "We've moved."))
}

pub fn take_thread_down(id: Str) {
  staff = signed_in("admin")
  staff.send(Server.curation.take_down(seen_question(staff, id), "It has door codes in it."))
}

// The call that the thread's page would make now.
pub fn restoring(thread_id: Str) -> calls.ExportCall<()> {
  is_taken_down = summary_for(signed_in("admin"), thread_id).retirement?.is_taken_down == true
  Server.curation.restore(Seen.of(SeenRetirement { thread_id, is_taken_down }))
}

// The call that staff would make if they confirmed now.
pub fn merging_call(id: Str, main_id: Str) -> calls.ExportCall<()> {
  staff = signed_in("admin")
  (duplicate, main) = (seen_question(staff, id).value, seen_question(staff, main_id).value)
  Server.merging.merge(Seen.of(SeenMerge { duplicate, main }))
}

pub fn merge_into(id: Str, main_id: Str) { signed_in("admin").send(merging_call(id, main_id)) }

pub fn separating(id: Str) -> calls.ExportCall<()> {
  Server.merging.separate(Seen.of(SeenDuplicate { id, main_id: main_id_of(id) else "" }))
}

pub fn separate_thread(id: Str) { signed_in("admin").send(separating(id)) }

// ## What people are shown

pub fn summary_for(reader: TestClient, id: Str) -> Summary {
  copy reader.send(Server.threads.page(id)).summary
}

pub fn seen_question(reader: TestClient, id: Str) -> Seen<SeenQuestion> {
  Seen.of(SeenQuestion { id, question: reader.send(Server.threads.page(id)).question })
}

pub fn seen_answer(reader: TestClient, reply: SeenReply) -> Seen<SeenAnswer> {
  asked = seen_question(reader, reply.thread_id).value
  Seen.of(SeenAnswer { asked, id: reply.id, text: reply.text })
}

pub fn main_id_of(id: Str) -> Text? { summary_for(signed_in("admin"), id).main_id }

// The titles under "Questions", which have to fit on one page, and to agree with its counts.
pub fn listed(reader: TestClient, filter: Filter) -> List<Text> {
  results = reader.send(Server.browse.list(filter, 1))
  expect results.total == results.threads.size
  if filter.from is none and filter.to is none {
    expect results.calendar.sum(it => it.count)
      == results.threads.sum(it => Set.of([it.day] + it.duplicates.map(other => other.day)).size)
  }

  results.threads.map(it => it.title)
}

// The day, questions and marks of each bar that has any.
pub fn charted(skips_retired: Bool = false, topic: Topic? = none) -> List<(Int, Int, Int)> {
  scope = Scope { last_day: 365, topic, skips_retired }
  bars = signed_in("admin").send(Server.confusion.chart(scope, none)).bars
  bars.filter(it => it.questions + it.marks > 0).map(it => (it.day, it.questions, it.marks))
}

pub fn is_warned(tab: BrowserTab) -> Bool { tab.screen().contains("may not have been saved") }
