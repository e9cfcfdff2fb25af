// Proves that a hidden name stays hidden. Had anyone else asked the question, at any other time
// that was the same day of theirs, another hire would be shown just the same. That covers any field
// that's added later. Nothing calls this code.
part of state

pub data OtherAsker { id: Text, asked_on: Date, asked_at: Moment? }

// The thread as `other` would have asked it, or none if the viewer is meant to tell the two apart.
// This doesn't call `may_know_asker`, or a mistake there would change the rule along with the code.
fn State.lookalike(self, viewer: Viewer, thread: Thread, other: OtherAsker) -> Thread? {
  if not thread.question.hides_name or viewer.is_staff { return none }
  if viewer.id == thread.asker_id or viewer.id == other.id { return none }
  day = days.day_on(try @start_dates.get(thread.asker_id), thread.asked_on)
  if days.day_on(try @start_dates.get(other.id), other.asked_on) != day { return none }
  Thread { ..thread, asker_id: other.id, asked_on: other.asked_on, asked_at: other.asked_at }
}

// A summary is all that a card or a thread's heading is drawn from.
pub fn State.summary_hides_asker(
  edit self,
  viewer: Viewer,
  id: Str,
  other: OtherAsker,
) -> ProofOnly<Bool> {
  claim succeeds and result

  thread = @threads.get(id) else return proof_only(true)
  lookalike = @lookalike(viewer, thread, other) else return proof_only(true)
  before = @summary(viewer, id)
  @threads.put(id, lookalike)
  after = @summary(viewer, id)
  prove before.day == after.day
  prove identical(before.pinned_answer, after.pinned_answer)
  prove identical(before.my_mark_day, after.my_mark_day)
  prove identical(before.allowed, after.allowed)
  proof_only(identical(before, after))
}

// An entry decides which lists a thread is in, and where.
pub fn State.entry_hides_asker(
  edit self,
  viewer: Viewer,
  id: Str,
  other: OtherAsker,
) -> ProofOnly<Bool> {
  claim result

  thread = @threads.get(id) else return proof_only(true)
  lookalike = @lookalike(viewer, thread, other) else return proof_only(true)
  before = @entry(viewer, id, thread)
  @threads.put(id, lookalike)
  after = @entry(viewer, id, lookalike)
  proof_only(identical(before, after))
}
