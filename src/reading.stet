// What a viewer is shown of the forum. State's tables of threads, replies and marks are private, so
// these functions are all that a query can learn from them.
part of state

// ## Threads

// A name that's hidden takes the date with it, since a date and a day add up to a start date.
pub data Signature { name: Text, asked_on: Date }

// A thread can be retired on the date that it was asked, so a hidden name takes this date too.
pub data ShownRetirement { retired_on: Date?, reason: Text, is_taken_down: Bool }

// A duplicate, as its main thread names it. `is_unnamed` says that its asker is hidden from the
// viewer.
pub data Duplicate { key id: Text, title: Text, day: Day, is_unnamed: Bool }

// A thread as one viewer sees it in a list. A duplicate has its main thread's retirement and pinned
// answer, and no marks.
pub data Summary {
  key id: Text,
  title: Text,
  topic: Topic,
  day: Day,
  signature: Signature?,
  hides_name: Bool,
  is_mine: Bool,
  is_edited: Bool,
  retirement: ShownRetirement?,
  main_id: Text?,  // Only a duplicate has this.
  duplicates: List<Duplicate>,
  pinned_answer: Text?,
  reply_count: Int,
  mark_count: Int,
  my_mark_day: Day?,
  allowed: List<ThreadAction>,
}

pub fn State.question(self, viewer: Viewer, id: Str) -> Question {
  claim succeeds == @is_there_for(viewer, id)

  @thread(viewer, id).question
}

pub fn State.summary(self, viewer: Viewer, id: Str) -> Summary {
  claim succeeds == @is_there_for(viewer, id)
  claim if succeeds { result.id == id and @filed_day(id) == result.day }
  claim if succeeds and @is_main(id) { @is_counted_on(id, viewer.id, result.my_mark_day) }
  claim if succeeds and not @is_main(id) { result.my_mark_day is none }
  claim if succeeds { @is_mark_count(id, result.mark_count) }
  claim if succeeds { (result.signature is none) == @hides_from(viewer, id) }

  // One hidden name in a merged thread keeps the date of its retirement off all of it.
  claim every other: Text {
    if succeeds and @main_of(other) == @main_of(id) and @hides_from(viewer, other) {
      result.retirement?.retired_on is none
    }
  }

  // So does one among the duplicates that a take-down has left retired.
  claim every other: Text {
    if succeeds
        and @threads.row(id)?.retirement?.group_id is some(group_id)
        and @is_retired_in(other, group_id)
        and @hides_from(viewer, other) {
      result.retirement?.retired_on is none
    }
  }

  (thread, tally) = (@thread(viewer, id), @tally(id, viewer.id))
  Summary {
    id,
    title: thread.question.title,
    topic: thread.question.topic,
    day: @thread_day(thread),
    signature: @signature(viewer, thread),
    hides_name: thread.question.hides_name,
    is_mine: thread.asker_id == viewer.id,
    is_edited: thread.is_edited,
    retirement: @shown_retirement(viewer, id, thread),
    main_id: @merges.get(id)?.main_id,
    duplicates: @shown_duplicates(viewer, id),
    pinned_answer: @start_of_pinned_answer(@main_id(id)),
    reply_count: @replies.count_under(id),
    mark_count: tally.count,
    my_mark_day: tally.own.map(mark => @mark_day(viewer.id, mark)),
    allowed: @allowed_actions(viewer, id, thread),
  }
}

fn State.allowed_actions(self, viewer: Viewer, id: Str, thread: Thread) -> List<ThreadAction> {
  claim every action: ThreadAction {
    result.has(action) == (@thread_refusal(viewer, id, thread, action) is none)
  }

  claim identical(result, ThreadAction.all.filter(action => result.has(action)))

  ThreadAction.all.filter(action => @thread_refusal(viewer, id, thread, action) is none)
}

fn State.signature(self, viewer: Viewer, thread: Thread) -> Signature? {
  if not may_know_asker(viewer, thread) { return none }
  Signature { name: @names.get(thread.asker_id) else "", asked_on: thread.asked_on }
}

// Merged threads are retired together. So only the main one gives the date, and only if none of
// them hides its name. The same goes for those that were retired together by a take-down.
fn State.shown_retirement(self, viewer: Viewer, id: Str, thread: Thread) -> ShownRetirement? {
  Retirement { retired_on, reason, is_taken_down, group_id } = try @retirement_of(id, thread)
  shows_date = may_know_asker(viewer, thread)
    and not @is_duplicate(id)
    and @duplicate_ids(id).all(other => may_know_asker(viewer, @merged_thread(other)))
    and not (group_id is some(group) and @has_unknown_asker(viewer, group))
  ShownRetirement { retired_on: if shows_date { retired_on } else { none }, reason, is_taken_down }
}

fn State.has_unknown_asker(self, viewer: Viewer, group_id: Str) -> Bool {
  claim result == any id: Text { @is_retired_in(id, group_id) and @hides_from(viewer, id) }

  // Each card asks this, and a group can be large, so it's seldom read to its end.
  if viewer.is_staff { return false }
  for row in @threads.all_with_key(it => it.unnamed_in, group_id) {
    if row.read(thread => not may_know_asker(viewer, thread)) { return true }
  }

  false
}

// Lowest day first. Those from one day stay in the order of their random ids.
fn State.shown_duplicates(self, viewer: Viewer, main_id: Str) -> List<Duplicate> {
  shown = @duplicate_ids(main_id).map(id => @shown_duplicate(viewer, id, @merged_thread(id)))
  shown.sorted_by(duplicate => duplicate.day)
}

fn State.shown_duplicate(self, viewer: Viewer, id: Str, thread: Thread) -> Duplicate {
  Duplicate {
    id,
    title: thread.question.title,
    day: @thread_day(thread),
    is_unnamed: not may_know_asker(viewer, thread),
  }
}

// Of the oldest, if several are pinned.
fn State.start_of_pinned_answer(self, thread_id: Str) -> Text? {
  pinned = @replies.all_with_key(it => it.pinned_in, thread_id).values()
  text = (try pinned.min_by(reply => reply.written_at)).text
  if text.size <= 400 { text } else { "{text.first_bytes(400)}…" }
}

// One of a thread's questions, which is its own or a duplicate's.
pub data Asking {
  id: Text,
  day: Day,
  asked_at: Moment?,
  is_alongside: Bool,  // Its asker started with the viewer, or since.
}

// Just enough of a thread to choose and rank it by. Where a thread is listed can give away as much
// as its card does, so a question with a hidden name has no time here, and is never `is_alongside`.
pub data Entry {
  id: Text,
  day: Day,
  askings: List<Asking>,
  unchecked_since: Date?,  // When it was asked or last found to be right. Only staff are told.
  asked_at: Moment?,
  topic: Topic,
  is_mine: Bool,  // The viewer asked one of its questions.
  is_retired: Bool,
  has_pinned_answer: Bool,
  is_answered: Bool,     // It has a pinned answer, or a reply from someone other than its asker.
  marks_by_others: Int,  // The viewer's own is left out, so a card stays put when it's marked.
}

// A thread that's gone longer than this is worth checking, in case it should be retired.
const days_until_aging = 180

// Whether it's due for staff to check.
pub fn Entry.is_aging(self, today: Date) -> Bool {
  not @is_retired
    and @unchecked_since is some(date)
    and time.days_between(date, today) > days_until_aging
}

fn Thread.asked_time(self) -> Moment { @asked_at else @asked_on.start_of_day() }

// After a change of time zone, a thread can be checked on an earlier date than it was asked.
fn Thread.unchecked_since(self) -> Date {
  if @checked_on is some(checked_on) and checked_on > @asked_on { checked_on } else { @asked_on }
}

pub fn State.is_aging(self, viewer: Viewer, id: Str, today: Date) -> Bool {
  claim if succeeds { result == (viewer.is_staff and @is_due(id, today)) }

  @entry(viewer, id, @thread(viewer, id)).is_aging(today) and not @is_duplicate(id)
}

pub spec fn State.is_described_by(self, viewer: Viewer, entry: Entry) -> Bool {
  @filed_day(entry.id) == entry.day
    and @saved_topic(entry.id) == entry.topic
    and entry.is_retired == not @is_current(entry.id)
    and entry.is_mine == @is_asked_in(entry.id, viewer.id)
    and entry.has_pinned_answer == @has_pinned_answer(entry.id)
    and entry.is_answered == @is_answered(entry.id)
    and every id: Text {
      entry.askings.any(it => it.id == id) == (@main_of(id) == entry.id)
    }
    and every it in entry.askings {
      @filed_day(it.id) == it.day and it.is_alongside == @is_alongside(viewer, it.id)
    }
}

// Whether these have each main thread that's there for the viewer once, as it's saved, and no
// other.
pub spec fn State.is_listed_by(self, viewer: Viewer, entries: [Entry]) -> Bool {
  is_permutation(entries.map(entry => entry.id), @thread_ids_for(viewer))
    and every entry in entries { @is_described_by(viewer, entry) }
}

// Every thread that the viewer may read, newest first. A main thread stands for its duplicates.
pub fn State.entries(self, viewer: Viewer) -> List<Entry> {
  claim @is_listed_by(viewer, result)

  var rows = @threads.all().to_list()
  rows.retain(((id, thread)) => may_read(viewer, thread) and not @is_duplicate(id))
  entries = rows.map(((id, thread)) => @entry(viewer, id, thread))
  prove identical(
    rows,
    @threads.entries().filter(row => @is_there_for(viewer, row.0) and @is_main(row.0)),
  )
  prove entries.map(entry => entry.id) == rows.map(row => row.0)
  prove entries.map(entry => entry.id) == @thread_ids_for(viewer)
  newest_first(entries)
}

fn State.entries_of(self, viewer: Viewer, ids: [Text]) -> List<Entry> {
  claim every entry in result { @is_there_for(viewer, entry.id) }

  newest_first(ids.filter_map(id => @entry(viewer, id, try @find_thread(viewer, id))))
}

// Those whose time is hidden go last, and stay in the order of their random ids.
fn newest_first(take entries: List<Entry>) -> List<Entry> {
  claim is_permutation(result, old entries)

  entries.sort_by(entry => (entry.asked_at is none, -(entry.asked_at?.micros() else 0)))
  entries
}

fn State.entry(self, viewer: Viewer, id: Str, thread: Thread) -> Entry {
  claim result.id == id
  claim if @threads.row(id) == thread and @is_main(id) { @is_described_by(viewer, result) }

  (own, tally) = (@asking(viewer, id, thread), @tally(id, viewer.id))
  others = @duplicate_ids(id).map(other => @asking(viewer, other, @merged_thread(other)))
  has_pinned_answer = @replies.count_by(it => it.pinned_in, id) > 0
  Entry {
    id,
    day: own.day,
    askings: [own] + others,
    unchecked_since: if viewer.is_staff { thread.unchecked_since() } else { none },
    asked_at: own.asked_at,
    topic: thread.question.topic,
    is_mine: @has_asked_in(id, thread, viewer.id),
    is_retired: thread.retirement is not none,
    has_pinned_answer,
    is_answered: has_pinned_answer or @has_reply_not_by(id, thread.asker_id),
    marks_by_others: tally.count - Int(tally.own is not none),
  }
}

// Every list asks this of every thread, so it copies no reply, and stops at the first that it
// finds.
fn State.has_reply_not_by(self, id: Str, person_id: Str) -> Bool {
  claim result == any reply_id: Text {
    @replies.row((id, reply_id)) is some(reply) and reply.author_id != person_id
  }

  for row in @replies.all().under(id) {
    invariant every key: (Text, Text) {
      if _rest.rows_left().get(key) is some(left) {
        key.0 == id and @replies.row(key)?.author_id == left.author_id
      }
    }

    invariant every reply_id: Text {
      if @replies.row((id, reply_id)) is some(reply) {
        _rest.rows_left().get((id, reply_id)) is not none or reply.author_id == person_id
      }
    }

    if row.read(reply => reply.author_id != person_id) { return true }
  }

  false
}

fn State.asking(self, viewer: Viewer, id: Str, thread: Thread) -> Asking {
  is_known = may_know_asker(viewer, thread)
  Asking {
    id,
    day: @thread_day(thread),
    asked_at: if is_known { thread.asked_time() } else { none },
    is_alongside: is_known
      and viewer.start_date is some(own)
      and @filing_date(thread.asker_id) >= own,
  }
}

// The viewer's own threads, newest first, even those that are duplicates.
pub fn State.asked_by(self, viewer: Viewer) -> List<Entry> {
  @entries_of(viewer, @threads.all_with_key(it => it.asker, viewer.id).keys())
}

// Whether each word is in the question, a reply to it, or a name that it shows the viewer. The
// words have to be folded.
pub fn State.mentions(self, viewer: Viewer, id: Str, words: [Text]) -> Bool {
  claim if succeeds and not words.is_empty() { @is_there_for(viewer, id) }
  claim if succeeds
      and @threads.row(id) is some(saved)
      and @folded_text(id, saved.question) returns written {
    result == words.all(word => written.contains(word) or @is_in_a_name(viewer, id, word))
  }

  if words.is_empty() { return true }
  thread = @thread(viewer, id)
  text = @folded_text(id, thread.question)
  names =
    @named_writer_ids(viewer, id, thread).filter_map(it => text_search.fold(try @names.get(it)))
  words.all(word => text.contains(word) or names.any(name => name.contains(word)))
}

fn State.folded_text(self, id: Str, question: Question) -> Text {
  replies = @replies.all().under(id).map(row => row.value().text)
  text_search.fold("{question.title}\n{question.details}\n{replies.join("\n")}")
}

// Those who asked or replied, once each. A hidden asker is left out even if they replied, or a
// search for their name would say who they are.
fn State.named_writer_ids(self, viewer: Viewer, id: Str, thread: Thread) -> List<Text> {
  proved require @threads.row(id) == thread
  claim every person_id: Text { result.has(person_id) == @is_named_on(viewer, id, person_id) }

  author_ids = @reply_author_ids(id)
  ids = Set.of(author_ids + [thread.asker_id]).keys()
  ids.filter(it => it != thread.asker_id or may_know_asker(viewer, thread))
}

// This reads each row in place, since copying them would slow the search of a long thread.
fn State.reply_author_ids(self, id: Str) -> List<Text> {
  claim every person_id: Text { result.has(person_id) == @has_reply_by(id, person_id) }

  var author_ids = List<Text>()
  for row in @replies.all().under(id) {
    invariant every key: (Text, Text) {
      if _rest.rows_left().get(key) is some(left) {
        key.0 == id and @replies.row(key)?.author_id == left.author_id
      }
    }

    invariant every author_id in author_ids { @has_reply_by(id, author_id) }
    invariant every reply_id: Text {
      if @replies.row((id, reply_id)) is some(reply) {
        _rest.rows_left().get((id, reply_id)) is not none or author_ids.has(reply.author_id)
      }
    }

    author_ids.push(row.read(reply => copy reply.author_id))
  }

  author_ids
}

// ## Replies

// `day` is the one that they had reached, if they have a start date.
pub data Author { name: Text, is_staff: Bool, day: Day? }

// If the asker's name is hidden from this viewer, their own replies have no `author`, and nobody's
// has a time or a day. The first reply would all but give the question's date.
pub data ShownReply {
  key id: Text,
  text: ReplyText,
  author: Author?,
  written_at: Moment?,
  is_edited: Bool,
  is_pinned: Bool,
  allowed: List<ReplyAction>,
}

// Oldest first.
pub fn State.replies_to(self, viewer: Viewer, thread_id: Str) -> List<ShownReply> {
  claim succeeds == @is_there_for(viewer, thread_id)
  claim if succeeds { result.size == @replies.count_in(:under(thread_id)) }

  // A reply is shown with no name or role just if it's by an asker who is hidden.
  claim if succeeds {
    every shown in result {
      @replies.row((thread_id, shown.id)) is some(reply)
        and shown.text == reply.text
        and (shown.written_at is none) == @hides_from(viewer, thread_id)
        and (shown.author is none)
          == (@hides_from(viewer, thread_id) and @is_asked_by(thread_id, reply.author_id))
    }
  }

  thread = @thread(viewer, thread_id)
  var rows = @replies.all().under(thread_id).to_list()
  rows.sort_by(((_, reply)) => reply.written_at)
  rows.map(((key, reply)) => @shown_reply(viewer, thread, key, reply))
}

fn State.shown_reply(
  self,
  viewer: Viewer,
  thread: Thread,
  key: (Text, Text),
  reply: Reply,
) -> ShownReply {
  (thread_id, id) = key
  standing = @standing(thread_id, thread)
  ShownReply {
    id,
    text: reply.text,
    author: @author(viewer, thread, reply),
    written_at: if may_know_asker(viewer, thread) { reply.written_at } else { none },
    is_edited: reply.is_edited,
    is_pinned: reply.is_pinned,
    allowed: ReplyAction.all.filter(
      action => reply_refusal(viewer, standing, reply, action) is none
    ),
  }
}

fn State.author(self, viewer: Viewer, thread: Thread, reply: Reply) -> Author? {
  claim if result is some(author) { author.name == (@names.row(reply.author_id) else "") }

  is_known = may_know_asker(viewer, thread)
  if reply.author_id == thread.asker_id and not is_known { return none }
  Author {
    name: @names.get(reply.author_id) else "",
    is_staff: reply.is_from_staff,
    day: if is_known { @reply_day(reply) } else { none },
  }
}

// ## Marks
// Only a mark's own reader is told whose it is.

// The threads that the viewer has marked, newest first.
pub fn State.marked_by(self, viewer: Viewer) -> List<Entry> {
  @entries_of(viewer, @marked_ids(viewer.id))
}

// ## The chart

// A question or a mark, as the chart counts it. `thread_id` is its main thread's.
pub data Point { thread_id: Text, day: Day }

// Newest first.
pub fn State.question_points(self, _staff: backend.Staff) -> List<Point> {
  // There's one point for each question, on its writer's day.
  claim is_permutation(result.map(point => (point.thread_id, some(point.day))), @saved_questions())

  var rows = @threads.all().to_list()
  rows.sort_by(((_, thread)) => -thread.asked_time().micros())
  points = rows.map(((id, thread)) => Point { thread_id: @main_id(id), day: @thread_day(thread) })
  proof permutation_map(rows, @threads.entries(), row => (@main_of(row.0), @filed_day(row.0)))
  prove points.map(point => (point.thread_id, some(point.day)))
    == rows.map(row => (@main_of(row.0), @filed_day(row.0)))
  points
}

pub fn State.mark_points(self, _staff: backend.Staff) -> List<Point> {
  // There's one point for each mark that counts, on its reader's day.
  claim result.map(point => (point.thread_id, some(point.day))) == @saved_marks()

  @all_counted_marks().map((((thread_id, reader_id), mark)) => Point {
    thread_id: @main_id(thread_id),
    day: @mark_day(reader_id, mark),
  })
}
