// The changes that people make to threads. Each begins by asking access.stet whether they may.
//
// The rules in rules.stet would all hold if every request were refused, so the claims here say just
// when each is accepted, and what's saved. They don't call access.stet, whose tables they check.
part of state

// What someone had read when they decided on a thread or a reply. The page sends this in place of
// an id, and the change is refused if the words are different by then.
pub data SeenQuestion { id: Text, question: Question }
pub data SeenReply { thread_id: Text, id: Text, text: ReplyText }

// Someone who means to restore a retired thread mustn't bring back one that's since been taken
// down.
pub data SeenRetirement { thread_id: Text, is_taken_down: Bool }

// A pin says that these words answer that question.
pub data SeenAnswer { asked: SeenQuestion, id: Text, text: ReplyText }

pub data SeenMerge { duplicate: SeenQuestion, main: SeenQuestion }
pub data SeenDuplicate { id: Text, main_id: Text }

// ## Threads

pub fn State.ask(edit self, tx: Tx, id: Str, question: Question) {
  claim succeeds == (old @is_by_hire(tx) and is_within_limit(tx, old @questions_today(tx)))
  claim if succeeds {
    @threads.row(id) is some(it) and it.question == question and it.retirement is none
  }

  claim @threads.differs_only_at(old @threads, id)

  (actor, today) = (@actor(tx), @date_at(tx.now))
  if actor.start_date is none { fail calls.forbidden(needs_start_date) }
  check_may_post(actor, @threads.count_by(it => it.asker_on, (actor.id, today)), "questions")
  @threads.insert(id, Thread { asker_id: actor.id, asked_on: today, asked_at: tx.now, question })
}

spec fn has_same_words(one: Question, other: Question) -> Bool {
  one.title == other.title and one.details == other.details
}

pub fn State.edit_question(edit self, tx: Tx, id: Str, change: Edit<Question>) -> Question {
  claim succeeds
    == (old @is_in_forum(tx)
      and old @is_asked_by(id, tx.user_id)
      and (old @threads).row(id) is some(saved)
      and change.over(saved.question) returns typed
      and (old @is_current(id)
        or (has_same_words(typed, saved.question) and typed.topic == saved.question.topic))
      and (is_by_staff(tx)
        or not (old @has_pinned_answer(id)
          or old @has_response_to(id, tx.user_id)
          or old @is_merged_into(id))
        or has_same_words(typed, saved.question)))
  claim if succeeds and (old @threads).row(id) is some(saved) {
    result == change.over(saved.question) and @threads.row(id)?.question == result
  }

  // Readers are told of any edit.
  claim if succeeds and (old @threads).row(id)?.question != result {
    @threads.row(id)?.is_edited == true
  }

  claim @threads.differs_only_at(old @threads, id)

  actor = @actor(tx)
  thread = @thread_for(actor, id, :hide_name)
  question = change.over(thread.question)
  if question != Question { ..thread.question, hides_name: question.hides_name } {
    _ = @thread_for(actor, id, :update)
  }

  if question.title != thread.question.title or question.details != thread.question.details {
    @check_may_reword(actor, id)
  }

  if question != thread.question {
    @threads.put(id, Thread { ..thread, question, is_edited: true })
  }

  question
}

pub fn State.delete_question(edit self, tx: Tx, seen: Seen<SeenQuestion>) {
  spec asked = seen.value
  claim succeeds
    == (old @is_in_forum(tx)
      and old @is_current(asked.id)
      and old @is_asked_by(asked.id, tx.user_id)
      and (old @threads).row(asked.id)?.question == asked.question
      and not old @is_merged_into(asked.id)
      and (old @replies).count_in(:under(asked.id)) == 0
      and (old @marks).count_in(:under(asked.id)) == 0)
  claim if succeeds { @threads.row(asked.id) is none }
  claim @threads.differs_only_at(old @threads, asked.id)

  id = seen.value.id
  thread = @thread_for(@actor(tx), id, :delete)
  seen.check_unchanged(SeenQuestion { id, question: thread.question })
  @threads.remove(id)
}

pub fn State.retire(edit self, tx: Tx, seen: Seen<SeenQuestion>, reason: Reason) {
  spec asked = seen.value
  claim succeeds
    == (is_by_staff(tx)
      and old @is_current(asked.id)
      and (old @threads).row(asked.id)?.question == asked.question)
  claim if succeeds {
    @threads.row(asked.id)?.retirement is some(it) and it.reason == reason and not it.is_taken_down
  }

  claim @threads.differs_only_at(old @threads, asked.id)

  id = seen.value.id
  var thread = @thread_for(@actor(tx), id, :retire)
  seen.check_unchanged(SeenQuestion { id, question: thread.question })
  thread.retirement = Retirement { retired_on: @date_at(tx.now), reason }
  @threads.put(id, thread)
}

// This takes the place of any earlier retirement. It also separates the thread from all others,
// since they would show its words. Duplicates that were retired with it are now retired by
// themselves, as a group.
pub fn State.take_down(edit self, tx: Tx, seen: Seen<SeenQuestion>, reason: Reason) {
  spec asked = seen.value
  claim succeeds
    == (is_by_staff(tx)
      and (old @threads).row(asked.id) is some(saved)
      and saved.retirement?.is_taken_down != true
      and saved.question == asked.question)
  claim if succeeds {
    @threads.row(asked.id)?.retirement is some(it)
      and it.reason == reason
      and it.is_taken_down
      and it.group_id
        == if (old @threads).row(asked.id)?.retirement is none { none } else { asked.id }
  }

  claim if succeeds {
    every id: Text {
      is_separated = id == asked.id or old @main_of(id) == asked.id
      @merges.row(id) == if is_separated { none } else { (old @merges).row(id) }
    }
  }

  // Its duplicates get today's date and the earlier reason, if it had one. No other thread changes.
  claim every id: Text {
    if succeeds
        and id != asked.id
        and old @main_of(id) == asked.id
        and (old @threads).row(asked.id)?.retirement is some(earlier) {
      (old @threads).row(id) is some(saved)
        and @threads.row(id) == Thread {
          ..saved,
          retirement: Retirement {
            retired_on: @date_at(tx.now),
            reason: earlier.reason,
            group_id: asked.id,
          },
        }
    } else {
      id == asked.id or @threads.row(id) == (old @threads).row(id)
    }
  }

  claim every id: Text {
    if old @is_retired(id) { @is_retired(id) }
  }

  claim @keeps_contents_of(old self) and @keeps_days_of(old self)

  (id, today) = (seen.value.id, @date_at(tx.now))
  var thread = @thread_for(@actor(tx), id, :take_down)
  seen.check_unchanged(SeenQuestion { id, question: thread.question })
  inherited = thread.retirement_for_duplicates(id, today)
  thread.retirement = Retirement {
    retired_on: today,
    reason,
    is_taken_down: true,
    group_id: inherited?.group_id,
  }

  @threads.put(id, thread)
  @merges.remove(id)
  duplicate_ids = @duplicate_ids(id)
  @separate_each(duplicate_ids)
  if inherited is some(retirement) { @retire_each(duplicate_ids, retirement) }
}

pub fn State.restore(edit self, tx: Tx, seen: Seen<SeenRetirement>) {
  spec shown = seen.value
  claim succeeds
    == (is_by_staff(tx)
      and old @is_main(shown.thread_id)
      and (old @threads).row(shown.thread_id)?.retirement?.is_taken_down == shown.is_taken_down)
  claim if succeeds { @is_current(shown.thread_id) }
  claim @threads.differs_only_at(old @threads, shown.thread_id)
  claim @keeps_contents_of(old self) and @keeps_days_of(old self)

  thread_id = seen.value.thread_id
  var thread = @thread_for(@actor(tx), thread_id, :restore)
  seen.check_unchanged(SeenRetirement { thread_id, is_taken_down: thread.is_taken_down() })
  thread.retirement = none
  @threads.put(thread_id, thread)
}

pub fn State.say_still_right(edit self, tx: Tx, id: Str) {
  claim succeeds == (is_by_staff(tx) and old @is_current(id))

  // Nothing else about it changes, so hires see no difference.
  claim if succeeds and (old @threads).row(id) is some(saved) {
    @threads.row(id) == Thread { ..saved, checked_on: @date_at(tx.now) }
  }

  claim @threads.differs_only_at(old @threads, id)
  claim @keeps_contents_of(old self) and @keeps_days_of(old self)

  var thread = @thread_for(@actor(tx), id, :check)
  thread.checked_on = @date_at(tx.now)
  @threads.put(id, thread)
}

// ## Merging

pub fn State.merge(edit self, tx: Tx, seen: Seen<SeenMerge>) {
  spec first = seen.value.duplicate
  spec second = seen.value.main
  claim succeeds
    == (is_by_staff(tx)
      and first.id != second.id
      and old @is_current(first.id)
      and old @is_current(second.id)
      and (old @threads).row(first.id)?.question == first.question
      and (old @threads).row(second.id)?.question == second.question)

  // The first goes to the second along with its duplicates, and no other thread moves.
  claim if succeeds {
    every id: Text {
      is_moved = old @main_of(id) == first.id
      @merges.row(id) == if is_moved { Merge { main_id: second.id } } else { (old @merges).row(id) }
    }
  }

  claim identical(self, State { ..old self, merges: @merges })
  claim @keeps_contents_of(old self) and @keeps_days_of(old self)

  (actor, id, main_id) = (@actor(tx), seen.value.duplicate.id, seen.value.main.id)
  (duplicate, main) = (@thread_for(actor, id, :merge), @thread_for(actor, main_id, :merge))
  if id == main_id { fail calls.invalid("A thread can't be merged into itself.") }
  seen.check_unchanged(SeenMerge {
    duplicate: SeenQuestion { id, question: duplicate.question },
    main: SeenQuestion { id: main_id, question: main.question },
  })

  moved_ids = @ids_in(id)
  for done, moved_id in moved_ids {
    invariant every other: Text {
      is_done = moved_ids[..done].has(other)
      @merges.row(other) == if is_done { Merge { main_id } } else { (old @merges).row(other) }
    }

    @merges.put(moved_id, Merge { main_id })
  }
}

pub fn State.separate(edit self, tx: Tx, seen: Seen<SeenDuplicate>) {
  spec shown = seen.value
  claim succeeds
    == (is_by_staff(tx)
      and (old @threads).row(shown.id) is not none
      and (old @merges).row(shown.id)?.main_id == shown.main_id)
  claim if succeeds { @is_main(shown.id) }
  claim @merges.differs_only_at(old @merges, shown.id)
  claim identical(self, State { ..old self, merges: @merges })
  claim @keeps_contents_of(old self) and @keeps_days_of(old self)

  id = seen.value.id
  _ = @thread_for(@actor(tx), id, :separate)
  seen.check_unchanged(SeenDuplicate { id, main_id: @main_id(id) })
  @merges.remove(id)
}

fn State.separate_each(edit self, ids: [Text]) {
  claim identical(self, State { ..old self, merges: @merges })
  claim every id: Text {
    @merges.row(id) == if ids.has(id) { none } else { (old @merges).row(id) }
  }

  for done, id in ids {
    invariant every other: Text {
      @merges.row(other) == if ids[..done].has(other) { none } else { (old @merges).row(other) }
    }

    @merges.remove(id)
  }
}

// ## Replies

spec fn may_change_own(tx: Tx, reply: Reply) -> Bool {
  reply.author_id == tx.user_id and (is_by_staff(tx) or not reply.is_pinned)
}

pub fn State.add_reply(edit self, tx: Tx, thread_id: Str, id: Str, text: ReplyText) {
  claim succeeds
    == (old @is_in_forum(tx)
      and old @is_current(thread_id)
      and is_within_limit(tx, old @replies_today(tx)))
  claim if succeeds { @replies.row((thread_id, id))?.text == text }
  claim @replies.differs_only_at(old @replies, (thread_id, id))

  (actor, today) = (@actor(tx), @date_at(tx.now))
  _ = @thread_for(actor, thread_id, :reply)
  check_may_post(actor, @replies.count_by(it => it.author_on, (actor.id, today)), "replies")
  reply = Reply {
    author_id: actor.id,
    written_at: tx.now,
    written_on: today,
    is_from_staff: actor.is_staff,
    text,
  }

  @replies.insert((thread_id, id), reply)
}

pub fn State.edit_reply(
  edit self,
  tx: Tx,
  thread_id: Str,
  id: Str,
  change: Edit<ReplyText>,
) -> ReplyText {
  claim succeeds
    == (old @is_in_forum(tx)
      and (old @replies).row((thread_id, id)) is some(saved)
      and old @is_current(thread_id)
      and may_change_own(tx, saved)
      and (is_by_staff(tx) or not saved.is_from_staff)
      and change.over(saved.text) succeeds)
  claim if succeeds and (old @replies).row((thread_id, id)) is some(saved) {
    result == change.over(saved.text) and @replies.row((thread_id, id))?.text == result
  }

  claim if succeeds and (old @replies).row((thread_id, id))?.text != result {
    @replies.row((thread_id, id))?.is_edited == true
  }

  claim @replies.differs_only_at(old @replies, (thread_id, id))

  reply = @reply_for(@actor(tx), thread_id, id, :update)
  text = change.over(reply.text)
  if text != reply.text {
    @replies.put((thread_id, id), Reply { ..reply, text, is_edited: true })
  }

  text
}

pub fn State.delete_reply(edit self, tx: Tx, seen: Seen<SeenReply>) {
  spec key = (seen.value.thread_id, seen.value.id)
  claim succeeds
    == (old @is_there_for_caller(tx, key.0)
      and (old @replies).row(key) is some(saved)
      and saved.text == seen.value.text
      and (is_by_staff(tx) or may_change_own(tx, saved)))
  claim if succeeds { @replies.row(key) is none }
  claim @replies.differs_only_at(old @replies, key)

  SeenReply { thread_id, id, .. } = seen.value
  reply = @reply_for(@actor(tx), thread_id, id, :delete)
  seen.check_unchanged(SeenReply { thread_id, id, text: reply.text })
  @replies.remove((thread_id, id))
}

pub fn State.set_pinned(edit self, tx: Tx, seen: Seen<SeenAnswer>, is_pinned: Bool) {
  spec key = (seen.value.asked.id, seen.value.id)
  claim succeeds
    == (is_by_staff(tx)
      and (old @threads).row(key.0)?.question == seen.value.asked.question
      and (old @replies).row(key)?.text == seen.value.text)
  claim if succeeds { @replies.row(key)?.is_pinned == is_pinned }
  claim @replies.differs_only_at(old @replies, key)

  (thread_id, id) = (seen.value.asked.id, seen.value.id)
  actor = @actor(tx)
  var reply = @reply_for(actor, thread_id, id, :pin)
  asked = SeenQuestion { id: thread_id, question: @question(actor, thread_id) }
  seen.check_unchanged(SeenAnswer { asked, id, text: reply.text })
  reply.is_pinned = is_pinned
  @replies.put((thread_id, id), reply)
}

// ## Marks

// A mark that's already there keeps its date, even if it's on one of the thread's duplicates.
pub fn State.mark(edit self, tx: Tx, thread_id: Str) {
  spec was_marked = old @is_marked_in(thread_id, tx.user_id)
  spec is_asker = old @is_asked_in(thread_id, tx.user_id)
  spec may_mark = old @is_by_hire(tx) and old @is_current(thread_id)
  spec is_repeat =
    was_marked and old @is_main(thread_id) and old @is_there_for_caller(tx, thread_id)
  claim succeeds == (not is_asker and (may_mark or is_repeat))
  claim if succeeds and not was_marked { @marks.row((thread_id, tx.user_id)) is not none }
  claim if was_marked { identical(@marks, old @marks) }
  claim @marks.differs_only_at(old @marks, (thread_id, tx.user_id))

  actor = @actor(tx)
  thread = @thread(actor, thread_id)
  if not @is_duplicate(thread_id)
      and not @has_asked_in(thread_id, thread, actor.id)
      and @has_marked_in(thread_id, actor.id) {
    return
  }

  _ = @thread_for(actor, thread_id, :mark)
  @marks.insert((thread_id, actor.id), Mark { made_on: @date_at(tx.now) })
}

// A screen that's behind may send a duplicate's id, which does the same as its main thread's.
pub fn State.unmark(edit self, tx: Tx, thread_id: Str) {
  claim succeeds == old @is_in_forum(tx)
  claim every key: (Text, Text) {
    is_taken_back = succeeds and key.1 == tx.user_id and @main_of(key.0) == @main_of(thread_id)
    @marks.row(key) == if is_taken_back { none } else { (old @marks).row(key) }
  }

  (actor, ids) = (@actor(tx), @ids_in(@main_id(thread_id)))
  for done, id in ids {
    invariant every key: (Text, Text) {
      is_done = key.1 == tx.user_id and ids[..done].has(key.0)
      @marks.row(key) == if is_done { none } else { (old @marks).row(key) }
    }

    @marks.remove((id, actor.id))
  }
}
