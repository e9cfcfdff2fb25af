// Proves that a hidden name stays hidden. Had anyone else asked the question, at any other time
// that was the same day of theirs, another hire would be shown just the same. Nor does it matter
// when it was answered or retired, which is often on the date that it was asked. That covers any
// field that's added later. Nothing calls this code.
part of state

pub data OtherAsker { id: Text, asked_on: Date, asked_at: Moment?, retired_on: Date }

// This doesn't call `may_know_asker`, or a mistake there would change the rule along with the code.
fn is_secret_from(viewer: Viewer, thread: Thread) -> Bool {
  thread.question.hides_name and not viewer.is_staff and viewer.id != thread.asker_id
}

// The thread as `other` would have asked it, or none if the viewer is meant to tell the two apart.
fn State.lookalike(self, viewer: Viewer, thread: Thread, other: OtherAsker) -> Thread? {
  if not is_secret_from(viewer, thread) or viewer.id == other.id { return none }
  day = days.day_on(try @start_dates.get(thread.asker_id), thread.asked_on)
  if days.day_on(try @start_dates.get(other.id), other.asked_on) != day { return none }
  Thread {
    ..thread,
    asker_id: other.id,
    asked_on: other.asked_on,
    asked_at: other.asked_at,
    retirement: thread.retirement.map(it => Retirement { ..it, retired_on: other.retired_on }),
  }
}

// A summary is all that a card or a thread's heading is drawn from.
pub fn State.summary_hides_asker(
  edit self,
  viewer: Viewer,
  id: Str,
  other: OtherAsker,
) -> ProofOnly<Bool> {
  claim succeeds and result

  thread = @threads.get(id) else return proof_only(true)
  if thread.retirement?.is_taken_down == true { return proof_only(true) }  // They get no summary.
  lookalike = @lookalike(viewer, thread, other) else return proof_only(true)
  before = @summary(viewer, id)
  @threads.put(id, lookalike)
  after = @summary(viewer, id)
  prove before.day == after.day
  prove identical(before.pinned_answer, after.pinned_answer)
  prove identical(before.my_mark_day, after.my_mark_day)
  prove identical(before.allowed, after.allowed)
  proof_only(identical(before, after))
}

// An entry decides which lists a thread is in, and where.
pub fn State.entry_hides_asker(
  edit self,
  viewer: Viewer,
  id: Str,
  other: OtherAsker,
) -> ProofOnly<Bool> {
  claim result

  thread = @threads.get(id) else return proof_only(true)
  lookalike = @lookalike(viewer, thread, other) else return proof_only(true)
  before = @entry(viewer, id, thread)
  @threads.put(id, lookalike)
  after = @entry(viewer, id, lookalike)
  proof_only(identical(before, after))
}

// This holds of anyone's reply, and not just the asker's.
pub fn State.reply_hides_time(
  self,
  viewer: Viewer,
  thread: Thread,
  key: (Text, Text),
  reply: Reply,
  written_at: Moment,
  written_on: Date?,
) -> ProofOnly<Bool> {
  claim result

  if not is_secret_from(viewer, thread) { return proof_only(true) }
  before = @shown_reply(viewer, thread, key, reply)
  after = @shown_reply(viewer, thread, key, Reply { ..reply, written_at, written_on })
  proof_only(identical(before, after))
}
