// Proves that a hidden name stays hidden. Had anyone else asked the question, at any other time
// that was the same day of theirs, another hire would be shown just the same. Nor does it matter
// when it was answered or retired, which is often on the date that it was asked. That covers any
// field that's added later. Nothing calls this code.
part of state

pub data OtherAsker { id: Text, asked_on: Date, asked_at: Moment?, retired_on: Date }

// This doesn't call `hides_name_from`, or a mistake there would change the rule along with the
// code.
fn is_secret_from(viewer: Viewer, thread: Thread) -> Bool {
  thread.question.hides_name and not viewer.is_staff and viewer.id != thread.asker_id
}

// The thread as `other` would have asked it, or none if the viewer is meant to tell the two apart.
fn State.lookalike(self, viewer: Viewer, thread: Thread, other: OtherAsker) -> Thread? {
  if not is_secret_from(viewer, thread) or viewer.id == other.id { return none }
  day = days.day_on(try @start_dates.get(thread.asker_id), thread.asked_on)
  if days.day_on(try @start_dates.get(other.id), other.asked_on) != day { return none }
  Thread {
    ..thread,
    asker_id: other.id,
    asked_on: other.asked_on,
    asked_at: other.asked_at,
    retirement: thread.retirement.map(it => Retirement { ..it, retired_on: other.retired_on }),
  }
}

// An asker's marks in a merged thread stop counting, so its count of marks can tell apart two
// people of whom one has marked it. The owner has accepted that.
fn State.may_count_tell(self, id: Str, one_id: Str, other_id: Str) -> Bool {
  main_id = @main_id(id)
  @has_duplicates(main_id)
    and (@has_marked_in(main_id, one_id) or @has_marked_in(main_id, other_id))
}

// A summary is all that a card or a thread's heading is drawn from. `shown_id` is any thread: the
// hidden one, one that it's merged with, or another.
pub fn State.summary_hides_asker(
  edit self,
  viewer: Viewer,
  id: Str,
  shown_id: Str,
  other: OtherAsker,
) -> ProofOnly<Bool> {
  claim succeeds and result

  thread = @threads.get(id) else return proof_only(true)
  if @find_thread(viewer, shown_id) is none { return proof_only(true) }  // They get no summary.
  lookalike = @lookalike(viewer, thread, other) else return proof_only(true)
  may_count_tell = @may_count_tell(id, thread.asker_id, other.id)
  spec first = self
  before = @summary(viewer, shown_id)
  @threads.put(id, lookalike)
  after = @summary(viewer, shown_id)
  proof first.tallies_agree(self, viewer, id, shown_id)
  proof first.duplicates_agree(self, viewer, id, shown_id)
  proof first.retirements_agree(self, viewer, id, shown_id)
  proof first.actions_agree(self, viewer, id, shown_id)
  prove before.day == after.day
  prove identical(before.pinned_answer, after.pinned_answer)
  prove identical(before.my_mark_day, after.my_mark_day)
  prove identical(before.allowed, after.allowed)
  prove identical(before.retirement, after.retirement)
  prove identical(before.duplicates, after.duplicates)
  prove may_count_tell or before.mark_count == after.mark_count
  mark_count = if may_count_tell { before.mark_count } else { after.mark_count }
  proof_only(identical(before, Summary { ..after, mark_count }))
}

// An entry decides which lists a thread is in, and where. The two people trade their replies to it
// as well, since the viewer is shown which are the asker's.
pub fn State.entry_hides_asker(
  edit self,
  viewer: Viewer,
  id: Str,
  shown_id: Str,
  other: OtherAsker,
) -> ProofOnly<Bool> {
  claim result

  thread = @threads.get(id) else return proof_only(true)
  shown = @threads.get(shown_id) else return proof_only(true)
  lookalike = @lookalike(viewer, thread, other) else return proof_only(true)
  may_count_tell = @may_count_tell(id, thread.asker_id, other.id)
  spec first = self
  before = @entry(viewer, shown_id, shown)
  was_pinned = @is_pinned_in(shown_id)
  @trade_replies(id, thread.asker_id, other.id)
  @threads.put(id, lookalike)
  after = @entry(viewer, shown_id, if shown_id == id { lookalike } else { shown })
  proof first.tallies_agree(self, viewer, id, shown_id)
  prove identical(before.askings, after.askings)
  prove before.is_mine == after.is_mine
  is_pinned = @is_pinned_in(shown_id)
  prove was_pinned == is_pinned
  marks_by_others = if may_count_tell { before.marks_by_others } else { after.marks_by_others }
  proof_only(identical(before, Entry { ..after, marks_by_others }))
}

// Each of the two becomes the author of the other's replies to this thread.
fn State.trade_replies(edit self, id: Str, one_id: Str, other_id: Str) {
  claim identical(self, State { ..old self, replies: @replies })
  claim every key: (Text, Text) {
    @replies.row(key)
      == if key.0 == id {
        (old @replies).row(key).map(it => it.traded(one_id, other_id))
      } else {
        (old @replies).row(key)
      }
  }

  rows = @replies.all().under(id).to_list()
  for done, (key, reply) in rows {
    invariant every it: (Text, Text) {
      @replies.row(it)
        == if rows[..done].any(row => row.0 == it) {
          (old @replies).row(it).map(was => was.traded(one_id, other_id))
        } else {
          (old @replies).row(it)
        }
    }

    @replies.put(key, reply.traded(one_id, other_id))
  }
}

// This tells the prover that the index of pins goes by the rows alone, whoever wrote them.
fn State.is_pinned_in(self, id: Str) -> Bool {
  claim result == @has_pinned_answer(id)
  claim result == any reply_id: Text { @replies.row((id, reply_id))?.is_pinned == true }

  not @replies.all_with_key(it => it.pinned_in, id).keys().is_empty()
}

fn Reply.traded(self, one_id: Str, other_id: Str) -> Reply {
  if @author_id == one_id { return Reply { ..self, author_id: other_id } }
  if @author_id == other_id { Reply { ..self, author_id: one_id } } else { self }
}

// No search can test a guess at the name, even if the asker has replied.
pub fn State.search_hides_name(
  edit self,
  viewer: Viewer,
  id: Str,
  words: [Text],
  other_name: UserName,
) -> ProofOnly<Bool> {
  claim succeeds and result

  thread = @find_thread(viewer, id) else return proof_only(true)
  if not is_secret_from(viewer, thread) { return proof_only(true) }
  spec first = self
  before = @mentions(viewer, id, words)
  text_before = folded_text(thread.question, @replies_on(id))
  @names.put(thread.asker_id, other_name)
  after = @mentions(viewer, id, words)
  text_after = folded_text(thread.question, @replies_on(id))
  prove text_before == text_after
  prove every word in words {
    first.is_in_a_name(viewer, id, word) == @is_in_a_name(viewer, id, word)
  }

  proof_only(before == after)
}

// This holds of anyone's reply, and not just the asker's.
pub fn State.reply_hides_time(
  self,
  viewer: Viewer,
  thread: Thread,
  key: (Text, Text),
  reply: Reply,
  written_at: Moment,
  written_on: Date?,
) -> ProofOnly<Bool> {
  claim result

  if not is_secret_from(viewer, thread) { return proof_only(true) }
  before = @shown_reply(viewer, thread, key, reply)
  after = @shown_reply(viewer, thread, key, Reply { ..reply, written_at, written_on })
  proof_only(identical(before, after))
}

// ## Steps of those proofs

// Whether `other` is this forum, but for who asked that hidden question and when, and its replies.
spec fn State.looks_like(self, other: State, viewer: Viewer, id: Str) -> Bool {
  identical(other, State { ..self, threads: other.threads, replies: other.replies })
    and other.threads.differs_only_at(@threads, id)
    and @filed_day(id) == other.filed_day(id)
    and @threads.row(id) is some(was)
    and other.threads.row(id) is some(now)
    and is_secret_from(viewer, was)
    and is_secret_from(viewer, now)
    and identical(was.question, now.question)
    and identical(was.retirement?.reason, now.retirement?.reason)
    and identical(was.retirement?.group_id, now.retirement?.group_id)
    and was.retirement?.is_taken_down == now.retirement?.is_taken_down
}

spec fn State.is_marked_by_asker(self, other: State, id: Str) -> Bool {
  @is_merged_into(@main_of(id)) and any person_id: Text {
    (@is_asked_by(id, person_id) or other.is_asked_by(id, person_id))
      and @is_marked_in(@main_of(id), person_id)
  }
}

proof fn State.counting_agrees(
  self,
  other: State,
  viewer: Viewer,
  id: Str,
  thread_id: Text,
  reader_id: Text,
) {
  require @looks_like(other, viewer, id)

  claim if reader_id == viewer.id or not @is_marked_by_asker(other, id) {
    @counts(thread_id, reader_id) == other.counts(thread_id, reader_id)
  }
}

proof fn State.tallies_agree(self, other: State, viewer: Viewer, id: Str, shown_id: Str) {
  require @looks_like(other, viewer, id)

  claim if @tally(shown_id, viewer.id) returns was
      and other.tally(shown_id, viewer.id) returns now {
    identical(was.own, now.own) and (was.count == now.count or @is_marked_by_asker(other, id))
  }

  prove every thread_id: Text {
    @counts(thread_id, viewer.id) == other.counts(thread_id, viewer.id)
  } by {
    @counting_agrees(other, viewer, id, thread_id, viewer.id)
  }

  prove every pair: (Text, Text) {
    if @main_of(pair.0) == @main_of(pair.1)
        and @counts(pair.0, viewer.id)
        and @counts(pair.1, viewer.id) {
      pair.0 == pair.1
    }
  } by {
    @marks_count_once(pair.0, pair.1, viewer.id)
  }

  if not @is_marked_by_asker(other, id) {
    prove every key: (Text, Text) { @counts(key.0, key.1) == other.counts(key.0, key.1) } by {
      @counting_agrees(other, viewer, id, key.0, key.1)
    }

    filter_same(
      @marks.entries().map(row => row.0),
      key => @main_of(key.0) == shown_id and @counts(key.0, key.1),
      key => other.main_of(key.0) == shown_id and other.counts(key.0, key.1),
    )
  }
}

proof fn State.duplicates_agree(self, other: State, viewer: Viewer, id: Str, shown_id: Str) {
  require @looks_like(other, viewer, id)

  claim if @shown_duplicates(viewer, shown_id) returns was
      and other.shown_duplicates(viewer, shown_id) returns now {
    identical(was, now)
  }
}

proof fn State.retirements_agree(self, other: State, viewer: Viewer, id: Str, shown_id: Str) {
  require @looks_like(other, viewer, id)

  claim if @threads.row(shown_id) is some(thread)
      and other.threads.row(shown_id) is some(lookalike)
      and @shown_retirement(viewer, shown_id, thread) returns was
      and other.shown_retirement(viewer, shown_id, lookalike) returns now {
    identical(was, now)
  }
}

proof fn State.actions_agree(self, other: State, viewer: Viewer, id: Str, shown_id: Str) {
  require @looks_like(other, viewer, id) and identical(@replies, other.replies)

  claim if @threads.row(shown_id) is some(thread)
      and other.threads.row(shown_id) is some(lookalike)
      and @allowed_actions(viewer, shown_id, thread) returns was
      and other.allowed_actions(viewer, shown_id, lookalike) returns now {
    identical(was, now)
  }

  if @threads.row(shown_id) is some(thread) and other.threads.row(shown_id) is some(lookalike) {
    prove if @has_asked_in(shown_id, thread, viewer.id) returns was
        and other.has_asked_in(shown_id, lookalike, viewer.id) returns now {
      was == now
    }

    prove every action: ThreadAction {
      if @thread_refusal(viewer, shown_id, thread, action) returns was
          and other.thread_refusal(viewer, shown_id, lookalike, action) returns now {
        (was is none) == (now is none)
      }
    }
  }
}
