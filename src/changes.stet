// The changes that people make to threads. Each begins by asking access.stet whether they may.
part of state

// What someone had read when they decided on a thread or a reply. The page sends this in place of
// an id, and the change is refused if the words are different by then.
pub data SeenQuestion { id: Text, question: Question }
pub data SeenReply { thread_id: Text, id: Text, text: ReplyText }

// ## Threads

pub fn State.ask(edit self, tx: Tx, id: Str, question: Question) {
  if @actor(tx).start_date is none { fail calls.forbidden(needs_start_date) }
  thread = Thread { asker_id: tx.user_id, asked_on: @date_at(tx.now), asked_at: tx.now, question }
  @threads.insert(id, thread)
}

pub fn State.edit_question(edit self, tx: Tx, id: Str, change: Edit<Question>) -> Question {
  thread = @thread_for(@actor(tx), id, :update)
  question = change.over(thread.question)
  if question != thread.question {
    @threads.put(id, Thread { ..thread, question, is_edited: true })
  }

  question
}

pub fn State.delete_question(edit self, tx: Tx, seen: Seen<SeenQuestion>) {
  id = seen.value.id
  thread = @thread_for(@actor(tx), id, :delete)
  seen.check_unchanged(SeenQuestion { id, question: thread.question })
  @threads.remove(id)
}

pub fn State.retire(edit self, tx: Tx, seen: Seen<SeenQuestion>, reason: Reason) {
  id = seen.value.id
  var thread = @thread_for(@actor(tx), id, :retire)
  seen.check_unchanged(SeenQuestion { id, question: thread.question })
  thread.retirement = Retirement { retired_on: @date_at(tx.now), reason }
  @threads.put(id, thread)
}

pub fn State.restore(edit self, tx: Tx, id: Str) {
  var thread = @thread_for(@actor(tx), id, :restore)
  thread.retirement = none
  @threads.put(id, thread)
}

// ## Replies

pub fn State.add_reply(edit self, edit tx: Tx, thread_id: Str, text: ReplyText) {
  actor = @actor(tx)
  _ = @thread_for(actor, thread_id, :reply)
  reply = Reply { author_id: actor.id, written_at: tx.now, is_from_staff: actor.is_staff, text }
  @replies.insert((thread_id, tx.new_id()), reply)
}

pub fn State.edit_reply(
  edit self,
  tx: Tx,
  thread_id: Str,
  id: Str,
  change: Edit<ReplyText>,
) -> ReplyText {
  reply = @reply_for(@actor(tx), thread_id, id, :update)
  text = change.over(reply.text)
  if text != reply.text {
    @replies.put((thread_id, id), Reply { ..reply, text, is_edited: true })
  }

  text
}

pub fn State.delete_reply(edit self, tx: Tx, seen: Seen<SeenReply>) {
  SeenReply { thread_id, id, .. } = seen.value
  reply = @reply_for(@actor(tx), thread_id, id, :delete)
  seen.check_unchanged(SeenReply { thread_id, id, text: reply.text })
  @replies.remove((thread_id, id))
}

pub fn State.set_pinned(edit self, tx: Tx, seen: Seen<SeenReply>, is_pinned: Bool) {
  SeenReply { thread_id, id, .. } = seen.value
  var reply = @reply_for(@actor(tx), thread_id, id, :pin)
  seen.check_unchanged(SeenReply { thread_id, id, text: reply.text })
  reply.is_pinned = is_pinned
  @replies.put((thread_id, id), reply)
}

// ## Marks

// A mark that's already there keeps its date.
pub fn State.mark(edit self, tx: Tx, thread_id: Str) {
  // The rules would all hold if every mark were refused, so this says when one is saved.
  spec was_marked = (old @marks).row((thread_id, tx.user_id)) is not none
  spec may_mark = (old @start_dates).row(tx.user_id) is not none
    and (old @threads).row(thread_id) is some(thread)
    and thread.asker_id != tx.user_id
    and thread.retirement is none
  claim succeeds == (was_marked or may_mark)
  claim if succeeds { @marks.row((thread_id, tx.user_id)) is not none }
  claim if was_marked { identical(@marks, old @marks) }

  key = (Text(thread_id), copy tx.user_id)
  if @marks.has(key) { return }
  _ = @thread_for(@actor(tx), thread_id, :mark)
  @marks.insert(key, Mark { made_on: @date_at(tx.now) })
}

pub fn State.unmark(edit self, tx: Tx, thread_id: Str) { @marks.remove((thread_id, @actor(tx).id)) }
