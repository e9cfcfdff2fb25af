// A thread as one viewer sees it, on its card or at the top of its page.
part of state

// A name that's hidden takes the date with it, since a date and a day add up to a start date.
pub data Signature { name: Text, asked_on: Date }

// A duplicate, as its main thread names it.
pub data Duplicate { key id: Text, title: Text, day: Day, is_name_hidden: Bool }

// A page that an earlier release served may still be open, and reads the field by this name.
pub Duplicate is json.Json { is_name_hidden as "is_unnamed" }

// A thread as one viewer sees it in a list. A duplicate has its main thread's retirement and pinned
// answer, and no marks.
pub data Summary {
  key id: Text,
  title: Text,
  topic: Topic,
  day: Day,
  signature: Signature?,
  hides_name: Bool,
  is_mine: Bool,
  is_edited: Bool,
  retirement: ShownRetirement?,
  main_id: Text?,  // Only a duplicate has this.
  duplicates: List<Duplicate>,
  pinned_answer: Text?,
  reply_count: Int,
  mark_count: Int,
  my_mark_day: Day?,
  allowed: List<ThreadAction>,
}

pub fn State.question(self, viewer: Viewer, id: Str) -> Question {
  claim succeeds == @is_there_for(viewer, id)

  @thread(viewer, id).question
}

pub fn State.summary(self, viewer: Viewer, id: Str) -> Summary {
  claim succeeds == @is_there_for(viewer, id)
  claim if succeeds { result.id == id and @filed_day(id) == result.day }
  claim if succeeds and @is_main(id) { @is_counted_on(id, viewer.id, result.my_mark_day) }
  claim if succeeds and not @is_main(id) { result.my_mark_day is none }
  claim if succeeds { @is_mark_count(id, result.mark_count) }
  claim if succeeds { (result.signature is none) == @hides_from(viewer, id) }

  // One hidden name in a merged thread keeps the date of its retirement off all of it.
  claim every other: Text {
    if succeeds and @main_of(other) == @main_of(id) and @hides_from(viewer, other) {
      result.retirement?.retired_on is none
    }
  }

  // So does one among the duplicates that a take-down has left retired.
  claim every other: Text {
    if succeeds
        and @threads.row(id)?.retirement?.group_id is some(group_id)
        and @is_in_group(other, group_id)
        and @hides_from(viewer, other) {
      result.retirement?.retired_on is none
    }
  }

  (thread, tally) = (@thread(viewer, id), @tally(id, viewer.id))
  Summary {
    id,
    title: thread.question.title,
    topic: thread.question.topic,
    day: @thread_day(thread),
    signature: @signature(viewer, thread),
    hides_name: thread.question.hides_name,
    is_mine: thread.asker_id == viewer.id,
    is_edited: thread.is_edited,
    retirement: @shown_retirement(viewer, id, thread),
    main_id: @merges.get(id)?.main_id,
    duplicates: @shown_duplicates(viewer, id),
    pinned_answer: @start_of_pinned_answer(@main_id(id)),
    reply_count: @replies.count_under(id),
    mark_count: tally.count,
    my_mark_day: tally.own.map(mark => @mark_day(viewer.id, mark)),
    allowed: @allowed_actions(viewer, id, thread),
  }
}

fn State.allowed_actions(self, viewer: Viewer, id: Str, thread: Thread) -> List<ThreadAction> {
  claim every action: ThreadAction {
    result.has(action) == (@thread_refusal(viewer, id, thread, action) is none)
  }

  claim identical(result, ThreadAction.all.filter(action => result.has(action)))

  ThreadAction.all.filter(action => @thread_refusal(viewer, id, thread, action) is none)
}

fn State.signature(self, viewer: Viewer, thread: Thread) -> Signature? {
  if thread.hides_name_from(viewer) { return none }
  Signature { name: @names.get(thread.asker_id) else "", asked_on: thread.asked_on }
}

// Lowest day first. Those from one day stay in the order of their random ids.
fn State.shown_duplicates(self, viewer: Viewer, main_id: Str) -> List<Duplicate> {
  shown = @duplicate_ids(main_id).map(id => @shown_duplicate(viewer, id, @merged_thread(id)))
  shown.sorted_by(duplicate => duplicate.day)
}

fn State.shown_duplicate(self, viewer: Viewer, id: Str, thread: Thread) -> Duplicate {
  Duplicate {
    id,
    title: thread.question.title,
    day: @thread_day(thread),
    is_name_hidden: thread.hides_name_from(viewer),
  }
}

// Of the oldest, if several are pinned.
fn State.start_of_pinned_answer(self, thread_id: Str) -> Text? {
  pinned = @replies.all_with_key(it => it.pinned_in, thread_id).values()
  text = (try pinned.min_by(reply => reply.written_at)).text
  if text.size <= 400 { text } else { "{text.first_bytes(400)}…" }
}
