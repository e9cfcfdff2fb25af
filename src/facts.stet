// What's saved, in the words that claims use. These are worked out straight from the rows, and
// share nothing with the code that they check but `days.day_on`, which has claims of its own.
part of state

// ## People

pub spec fn State.saved_start_date(self, person_id: Str) -> StartDate? {
  @start_dates.row(person_id)
}

spec fn is_by_staff(tx: Tx) -> Bool { tx.role >= Role.staff.rank() }

spec fn State.is_by_hire(self, tx: Tx) -> Bool { @start_dates.row(tx.user_id) is not none }

spec fn State.is_in_forum(self, tx: Tx) -> Bool { is_by_staff(tx) or @is_by_hire(tx) }

spec fn State.questions_today(self, tx: Tx) -> Int {
  @threads.rows_with(it => it.asker_on, (tx.user_id, @date_at(tx.now))).size()
}

spec fn State.replies_today(self, tx: Tx) -> Int {
  @replies.rows_with(it => it.author_on, (tx.user_id, @date_at(tx.now))).size()
}

spec fn is_within_limit(tx: Tx, posted_today: Int) -> Bool { is_by_staff(tx) or posted_today < 100 }

// ## Threads

pub spec fn State.has_thread(self, thread_id: Str) -> Bool { @threads.row(thread_id) is not none }

pub spec fn State.saved_thread_ids(self) -> List<Text> {
  claim every id in result { id.size <= Size.max_items() }
  claim every id: Text { result.has(id) == @has_thread(id) }

  @threads.entries().map(row => row.0)
}

pub spec fn State.saved_topic(self, thread_id: Str) -> Topic? {
  @threads.row(thread_id)?.question.topic
}

// Whether the thread is there, and is neither retired nor a duplicate.
pub spec fn State.is_current(self, thread_id: Str) -> Bool {
  @threads.row(thread_id) is some(thread) and thread.retirement is none and @is_main(thread_id)
}

// Whether it's retired or taken down, by itself or with its main thread.
spec fn State.is_retired(self, thread_id: Str) -> Bool {
  @threads.row(@main_of(thread_id))?.retirement is not none
}

// Whether it was left retired when the main thread with that id was taken down, and still is.
spec fn State.is_in_group(self, thread_id: Str, group_id: Str) -> Bool {
  @threads.row(thread_id)?.retirement is some(it)
    and it.group_id == group_id
    and not it.is_taken_down
}

// Whether the thread is there, and hasn't been taken down unless this is staff or its asker.
spec fn State.is_readable(self, thread_id: Str, person_id: Str, is_staff: Bool) -> Bool {
  @threads.row(thread_id) is some(thread)
    and (thread.retirement?.is_taken_down != true or is_staff or thread.asker_id == person_id)
}

pub spec fn State.is_there_for(self, viewer: Viewer, thread_id: Str) -> Bool {
  @is_readable(thread_id, viewer.id, viewer.is_staff)
}

spec fn State.is_there_for_caller(self, tx: Tx, thread_id: Str) -> Bool {
  @is_in_forum(tx) and @is_readable(thread_id, tx.user_id, is_by_staff(tx))
}

pub spec fn State.thread_ids_for(self, viewer: Viewer) -> List<Text> {
  @saved_thread_ids().filter(id => @is_there_for(viewer, id) and @is_main(id))
}

pub spec fn State.is_asked_by(self, thread_id: Str, person_id: Str) -> Bool {
  @threads.row(thread_id) is some(thread) and thread.asker_id == person_id
}

// Whether it's current, was asked over 180 days ago, and hasn't been found right within that time.
pub spec fn State.is_due(self, thread_id: Str, today: Date) -> Bool {
  @threads.row(thread_id) is some(thread)
    and @is_current(thread_id)
    and today.day_number() - thread.asked_on.day_number() > 180
    and if thread.checked_on is some(date) { today.day_number() - date.day_number() > 180 }
}

// Whether it has a pinned answer, or a reply from someone other than its asker.
pub spec fn State.is_answered(self, thread_id: Str) -> Bool {
  @has_pinned_answer(thread_id) or any id: Text {
    @replies.row((thread_id, id)) is some(reply) and not @is_asked_by(thread_id, reply.author_id)
  }
}

pub spec fn State.has_pinned_answer(self, thread_id: Str) -> Bool {
  @replies.rows_with(it => it.pinned_in, thread_id).size() > 0
}

// Any mark is someone else's, since nobody marks their own question.
spec fn State.has_response_to(self, thread_id: Str, asker_id: Str) -> Bool {
  @marks.count_in(:under(thread_id)) > 0 or any id: Text {
    @replies.row((thread_id, id)) is some(reply) and reply.author_id != asker_id
  }
}

// Whether every question, reply, pin and mark is as it was in `before`.
spec fn State.keeps_contents_of(self, before: State) -> Bool {
  identical(@replies, before.replies) and identical(@marks, before.marks) and every id: Text {
    @threads.row(id)?.question == before.threads.row(id)?.question
  }
}

// Whether the viewer is another hire, and the thread's asker chose to hide their name.
spec fn State.hides_from(self, viewer: Viewer, thread_id: Str) -> Bool {
  @threads.row(thread_id) is some(thread)
    and thread.question.hides_name
    and not (viewer.is_staff or viewer.id == thread.asker_id)
}

// Whether the viewer may know who asked, and it's someone who started with them or since.
pub spec fn State.is_alongside(self, viewer: Viewer, thread_id: Str) -> Bool {
  not @hides_from(viewer, thread_id)
    and @threads.row(thread_id) is some(thread)
    and @start_dates.row(thread.asker_id) is some(theirs)
    and viewer.start_date is some(own)
    and own <= theirs
}

// ## Searching

spec fn State.has_reply_by(self, thread_id: Str, person_id: Str) -> Bool {
  any id: Text { @replies.row((thread_id, id))?.author_id == person_id }
}

// Whether this person asked or replied, and isn't an asker who is hidden from the viewer.
spec fn State.is_named_on(self, viewer: Viewer, thread_id: Str, person_id: Str) -> Bool {
  if @is_asked_by(thread_id, person_id) { return not @hides_from(viewer, thread_id) }
  @has_reply_by(thread_id, person_id)
}

spec fn State.is_in_a_name(self, viewer: Viewer, thread_id: Str, word: Str) -> Bool {
  any person_id: Text {
    @is_named_on(viewer, thread_id, person_id)
      and @names.row(person_id) is some(name)
      and text_search.fold(name).contains(word)
  }
}

// ## Merged threads

// Any thread that isn't a duplicate is its own main thread.
pub spec fn State.is_main(self, thread_id: Str) -> Bool { @merges.row(thread_id) is none }

pub spec fn State.main_of(self, thread_id: Str) -> Str {
  @merges.row(thread_id)?.main_id else thread_id
}

// Whether any thread is a duplicate of this one.
spec fn State.is_merged_into(self, thread_id: Str) -> Bool {
  any id: Text { @merges.row(id)?.main_id == thread_id }
}

// Each duplicate is there and isn't retired by itself. Its main thread is there too, and is neither
// a duplicate nor taken down.
spec fn State.has_sound_merges(self) -> Bool {
  every id: Text {
    if @merges.row(id) is some(merge) {
      @threads.row(id) is some(duplicate)
        and duplicate.retirement is none
        and @threads.row(merge.main_id) is some(main)
        and @is_main(merge.main_id)
        and main.retirement?.is_taken_down != true
    }
  }
}

pub proof fn first_merges_are_sound() { claim State {}.has_sound_merges() }

pub spec fn State.is_asked_in(self, main_id: Str, person_id: Str) -> Bool {
  any id: Text { @main_of(id) == main_id and @is_asked_by(id, person_id) }
}

spec fn State.is_marked_in(self, main_id: Str, person_id: Str) -> Bool {
  any id: Text {
    @main_of(id) == main_id and @marks.row((id, person_id)) is not none
  }
}

// Whether this mark is there, and counts. In a merged thread, it has to be the earliest of someone
// who asked none of the questions. Of two from one date, the lower id is taken.
spec fn State.counts(self, thread_id: Str, reader_id: Str) -> Bool {
  mark = @marks.row((thread_id, reader_id)) else return false
  main_id = @main_of(thread_id)
  if not @is_merged_into(main_id) { return true }
  not @is_asked_in(main_id, reader_id) and every id: Text {
    if @main_of(id) == main_id and @marks.row((id, reader_id)) is some(other) {
      mark.made_on.day_number() < other.made_on.day_number()
        or (mark.made_on.day_number() == other.made_on.day_number() and thread_id <= id)
    }
  }
}

spec fn State.counted_keys(self, main_id: Str) -> List<(Text, Text)> {
  @marks.entries()
    .map(row => row.0)
    .filter(key => @main_of(key.0) == main_id and @counts(key.0, key.1))
}

spec fn State.is_mark_count(self, thread_id: Str, count: Int) -> Bool {
  if not @is_main(thread_id) { return count == 0 }
  if @is_merged_into(thread_id) { return count == @counted_keys(thread_id).size }
  count == @marks.count_in(:under(thread_id))
}

// Whether `day` is that of the reader's mark that counts toward this thread, or none if none does.
spec fn State.is_counted_on(self, main_id: Str, reader_id: Str, day: Day?) -> Bool {
  if day is none {
    every id: Text { @main_of(id) != main_id or not @counts(id, reader_id) }
  } else {
    any id: Text {
      @main_of(id) == main_id and @counts(id, reader_id) and @charted_day(id, reader_id) == day
    }
  }
}

// ## The brief's two rules about days

// A thread is filed under the day that its writer had reached.
pub spec fn State.filed_day(self, thread_id: Str) -> Day? {
  thread = try @threads.row(thread_id)
  days.day_on(try @start_dates.row(thread.asker_id), thread.asked_on)
}

pub spec fn State.is_filed_within(self, thread_id: Str, first: Int, last: Int) -> Bool {
  @filed_day(thread_id) is some(day) and first <= day <= last
}

// Whether that's true of the main thread or of one of its duplicates.
pub spec fn State.has_question_within(self, main_id: Str, first: Int, last: Int) -> Bool {
  any id: Text {
    @main_of(id) == main_id and @is_filed_within(id, first, last)
  }
}

// A mark is charted on the day that its own reader had reached.
pub spec fn State.charted_day(self, thread_id: Str, reader_id: Str) -> Day? {
  days.day_on(try @start_dates.row(reader_id), (try @marks.row((thread_id, reader_id))).made_on)
}

// Whether every question and every mark is on the day that it was on in `before`.
spec fn State.keeps_days_of(self, before: State) -> Bool {
  every id: Text {
    @filed_day(id) == before.filed_day(id) and every reader_id: Text {
      @charted_day(id, reader_id) == before.charted_day(id, reader_id)
    }
  }
}

// Each question's main thread, and the day that it's filed under.
pub spec fn State.saved_questions(self) -> List<(Text, Day?)> {
  claim every (id, _) in result { id.size <= Size.max_items() }

  @threads.entries().map(((id, _)) => (@main_of(id), @filed_day(id)))
}

// The main thread of each mark that counts, and the day that it's charted on.
pub spec fn State.saved_marks(self) -> List<(Text, Day?)> {
  claim every (id, _) in result { id.size <= Size.max_items() }

  @marks.entries()
    .filter(((key, _)) => @counts(key.0, key.1))
    .map(((key, _)) => (@main_of(key.0), @charted_day(key.0, key.1)))
}

// In a merged thread, a person's marks count once at most, and not at all if they asked in it.
pub proof fn State.marks_count_once(self, one: Text, other: Text, person_id: Text) {
  claim if @main_of(one) == @main_of(other)
      and @counts(one, person_id)
      and @counts(other, person_id) {
    one == other
  }

  claim if one != other and @main_of(one) == @main_of(other) and @is_asked_by(one, person_id) {
    not @counts(one, person_id) and not @counts(other, person_id)
  }
}
