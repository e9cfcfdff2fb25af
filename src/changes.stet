// The changes that people make to threads. Each begins by asking access.stet whether they may.
part of state

// Returns the new thread's id.
pub fn State.ask(edit self, edit tx: Tx, question: Question) -> Text {
  if @actor(tx).start_date is none { fail calls.forbidden(needs_start_date) }
  id = tx.new_id()
  @threads.insert(id, Thread { asker_id: tx.user_id, asked_on: @date_at(tx.now), question })
  id
}

// ## Replies

pub fn State.add_reply(edit self, edit tx: Tx, thread_id: Str, text: ReplyText) {
  actor = @actor(tx)
  _ = @thread_for(actor, thread_id, :reply)
  reply = Reply { author_id: actor.id, written_at: tx.now, is_from_staff: actor.is_staff, text }
  @replies.insert((thread_id, tx.new_id()), reply)
}

// ## Marks

// A mark that's already there keeps its date.
pub fn State.mark(edit self, tx: Tx, thread_id: Str) {
  key = (Text(thread_id), copy tx.user_id)
  if @marks.has(key) { return }
  _ = @thread_for(@actor(tx), thread_id, :mark)
  @marks.insert(key, Mark { made_on: @date_at(tx.now) })
}

pub fn State.unmark(edit self, tx: Tx, thread_id: Str) { @marks.remove((thread_id, @actor(tx).id)) }
