// Who may see and do what. Queries and mutations get their rows from these functions, and don't
// test the caller themselves.
part of state

// A caller who is in the forum. Only this module can make one, so a query can't skip the check.
pub check Viewer {
  pub readonly id: Text,
  pub readonly is_staff: Bool,
  pub readonly start_date: StartDate?,
}

const needs_start_date = "You need a start date for that, since it's filed under your day."

pub fn State.viewer(self, user: User) -> Viewer { @admit(user.id, user.role) }

pub fn State.staff_viewer(self, staff: backend.Staff) -> Viewer { @admit(staff.id, staff.role) }

// Whoever is making this change.
fn State.actor(self, tx: Tx) -> Viewer { @admit(tx.user_id, tx.role) }

fn State.admit(self, id: Str, rank: Int) -> Viewer {
  claim succeeds == (rank >= Role.staff.rank() or @start_dates.row(id) is not none)

  (is_staff, start_date) = (rank >= Role.staff.rank(), @start_dates.get(id))
  if not is_staff and start_date is none {
    fail calls.forbidden("The forum opens once orientation staff have set your start date.")
  }

  Viewer { id, is_staff, start_date }
}

// ## Start dates

// None until staff have given them one.
pub fn State.own_start_date(self, user: User) -> StartDate? { @start_dates.get(user.id) }

pub fn State.start_date_of(self, _staff: backend.Staff, person_id: Str) -> StartDate? {
  @start_dates.get(person_id)
}

pub fn State.own_date_request(self, user: User) -> DateRequest? {
  claim if result is not none { @date_requests.row(user.id)?.owner == user.id }

  stored = try @date_requests.get(user.id)
  copy (try stored.read(private_rows.read_as(user.id)))
}

pub fn State.date_request_of(self, _staff: backend.Staff, person_id: Str) -> DateRequest? {
  stored = try @date_requests.get(person_id)
  copy (try stored.read(private_rows.read_as(person_id)))
}

// How much a change to someone's start date would refile.
pub data Filed { questions: Int, marks: Int }

pub fn State.filed_by(self, _staff: backend.Staff, person_id: Str) -> Filed {
  Filed { questions: @question_count(person_id), marks: @mark_count(person_id) }
}

// ## Threads
// Everyone in the forum may read every thread.

pub type ThreadAction = reply | mark | update | delete | retire | restore

// Why someone may not do this to a thread, or none if they may. The first row that matches wins.
table thread_rules(action: ThreadAction, is_staff: Bool, is_asker: Bool, is_retired: Bool) -> Str? {
  :retire or :restore | false | _     | _     => "Only orientation staff can do that."
  :restore            | _     | _     | false => "This thread has already been restored."
  :restore            | _     | _     | true  => none
  _                   | _     | _     | true  => "This thread has been retired."
  :update or :delete  | _     | false | _     => "That isn't your question."
  :mark               | _     | true  | _     => "You asked this, so you're already counted."
  _                   | _     | _     | _     => none
}

// A summary asks this too, so the page offers only what the server would allow.
fn State.thread_refusal(
  self,
  viewer: Viewer,
  id: Str,
  thread: Thread,
  action: ThreadAction,
) -> Str? {
  (is_asker, is_retired) = (thread.asker_id == viewer.id, thread.retirement is not none)
  if thread_rules(action, viewer.is_staff, is_asker, is_retired) is some(reason) { return reason }
  if action is :mark and viewer.start_date is none { return needs_start_date }
  if action is :delete and @has_responses(id) {
    return "This has replies or marks now, so it can't be deleted. You can still edit it."
  }

  none
}

fn State.has_responses(self, thread_id: Str) -> Bool {
  @replies.count_under(thread_id) > 0 or @marks.count_under(thread_id) > 0
}

// Returns the thread if the viewer may do `action` to it.
fn State.thread_for(self, viewer: Viewer, id: Str, action: ThreadAction) -> Thread {
  thread = @thread(id)
  if @thread_refusal(viewer, id, thread, action) is some(reason) { fail calls.forbidden(reason) }
  thread
}

// A thread as one viewer sees it in a list.
pub data Summary {
  key id: Text,
  title: Text,
  topic: Topic,
  day: Day,
  asked_on: Date,
  asker: Text,
  is_mine: Bool,
  is_edited: Bool,
  retirement: Retirement?,
  pinned_answer: Text?,
  reply_count: Int,
  mark_count: Int,
  my_mark_day: Day?,
  allowed: List<ThreadAction>,
}

fn State.thread(self, id: Str) -> Thread {
  @threads.get(id) else fail calls.not_found("That question has been deleted.")
}

pub fn State.question(self, _viewer: Viewer, id: Str) -> Question { @thread(id).question }

pub fn State.summary(self, viewer: Viewer, id: Str) -> Summary {
  claim if succeeds { @question_day_is(id, result.day) }
  claim if succeeds and result.my_mark_day is some(day) { @mark_day_is(id, viewer.id, day) }

  thread = @thread(id)
  Summary {
    id,
    title: thread.question.title,
    topic: thread.question.topic,
    day: @thread_day(thread),
    asked_on: thread.asked_on,
    asker: @names.get(thread.asker_id) else "",
    is_mine: thread.asker_id == viewer.id,
    is_edited: thread.is_edited,
    retirement: thread.retirement,
    pinned_answer: @start_of_pinned_answer(id),
    reply_count: @replies.count_under(id),
    mark_count: @marks.count_under(id),
    my_mark_day: @marks.get((id, viewer.id)).map(mark => @mark_day(viewer.id, mark)),
    allowed: ThreadAction.all.filter(action => @thread_refusal(viewer, id, thread, action) is none),
  }
}

fn State.start_of_pinned_answer(self, thread_id: Str) -> Text? {
  pinned = @replies.all_with_key(it => it.pinned_in, thread_id).limit(1).values()
  text = (try pinned.first()).text
  if text.size <= 400 { text } else { "{text.first_bytes(400)}…" }
}

// Just enough of a thread to choose and rank it by. An earlier hire started before the viewer did.
pub data Entry {
  id: Text,
  day: Day,
  asked_on: Date,
  topic: Topic,
  is_mine: Bool,
  is_by_earlier_hire: Bool,
  is_retired: Bool,
  has_pinned_answer: Bool,
  reply_count: Size,
  mark_count: Size,
}

// Every thread, newest first.
pub fn State.entries(self, viewer: Viewer) -> List<Entry> {
  @threads.all().reversed().map(row => row.read(thread => @entry(viewer, row.key(), thread)))
}

fn State.entry(self, viewer: Viewer, id: Str, thread: Thread) -> Entry {
  claim if @threads.row(id) == thread { @question_day_is(id, result.day) }

  Entry {
    id,
    day: @thread_day(thread),
    asked_on: thread.asked_on,
    topic: thread.question.topic,
    is_mine: thread.asker_id == viewer.id,
    is_by_earlier_hire: viewer.start_date is some(own) and @filing_date(thread.asker_id) < own,
    is_retired: thread.retirement is not none,
    has_pinned_answer: @replies.count_by(it => it.pinned_in, id) > 0,
    reply_count: @replies.count_under(id),
    mark_count: @marks.count_under(id),
  }
}

// The ids of the viewer's own threads.
pub fn State.asked_by(self, viewer: Viewer) -> List<Text> {
  @threads.all_with_key(it => it.asker, viewer.id).keys()
}

// Whether each word is in the question or in a reply to it. The words have to be folded.
pub fn State.mentions(self, _viewer: Viewer, id: Str, words: [Text]) -> Bool {
  if words.is_empty() { return true }
  question = @thread(id).question
  replies = @replies.all().under(id).map(row => row.value().text)
  text = text_search.fold("{question.title}\n{question.details}\n{replies.join("\n")}")
  words.all(word => text.contains(word))
}

// ## Replies

pub type ReplyAction = update | delete | pin

// A pin is the staff's word for an answer, so a hire can't change what's under it.
table reply_rules(action: ReplyAction, is_staff: Bool, is_author: Bool, is_pinned: Bool) -> Str? {
  :pin            | false | _     | _    => "Only orientation staff can do that."
  :pin or :delete | true  | _     | _    => none
  _               | _     | false | _    => "That isn't your reply."
  _               | false | _     | true => "That answer is pinned. Ask orientation staff to unpin it first."
  _               | _     | _     | _    => none
}

fn reply_refusal(viewer: Viewer, reply: Reply, action: ReplyAction) -> Str? {
  reply_rules(action, viewer.is_staff, reply.author_id == viewer.id, reply.is_pinned)
}

// Returns the reply if the viewer may do `action` to it.
fn State.reply_for(self, viewer: Viewer, thread_id: Str, id: Str, action: ReplyAction) -> Reply {
  reply = @replies.get((thread_id, id)) else fail calls.not_found("That reply has been deleted.")
  if reply_refusal(viewer, reply, action) is some(reason) { fail calls.forbidden(reason) }
  reply
}

// `day` is the one that its author had reached, if they have a start date.
pub data ShownReply {
  key id: Text,
  text: ReplyText,
  author: Text,
  is_from_staff: Bool,
  written_at: Moment,
  day: Day?,
  is_edited: Bool,
  is_pinned: Bool,
  allowed: List<ReplyAction>,
}

// Oldest first.
pub fn State.replies_to(self, viewer: Viewer, thread_id: Str) -> List<ShownReply> {
  @replies.all().under(thread_id).to_list().map((((_, id), reply)) => ShownReply {
    id,
    text: reply.text,
    author: @names.get(reply.author_id) else "",
    is_from_staff: reply.is_from_staff,
    written_at: reply.written_at,
    day: @reply_day(reply),
    is_edited: reply.is_edited,
    is_pinned: reply.is_pinned,
    allowed: ReplyAction.all.filter(action => reply_refusal(viewer, reply, action) is none),
  })
}

// ## Marks
// Only a mark's own reader is told whose it is.

// The ids of the threads that the viewer has marked.
pub fn State.marked_by(self, viewer: Viewer) -> List<Text> {
  @marks.all_with_key(it => it.reader, viewer.id).keys().map(key => copy key.0)
}

// A question or a mark, as the chart counts it.
pub data Point { thread_id: Text, day: Day }

pub fn State.mark_points(self, _staff: backend.Staff) -> List<Point> {
  // There's one point for each mark, on its reader's day.
  spec saved = @marks.entries()
  claim result.size == saved.size
  claim every i, point in result {
    point.thread_id == saved[i].0.0 and @mark_day_is(saved[i].0.0, saved[i].0.1, point.day)
  }

  @marks.all()
    .to_list()
    .map((((thread_id, reader_id), mark)) => Point { thread_id, day: @mark_day(reader_id, mark) })
}
