// What every list chooses its threads from, and ranks them by.
part of state

// One of a thread's questions, which is its own or a duplicate's.
pub data Asking {
  id: Text,
  day: Day,
  asked_at: Moment?,
  is_alongside: Bool,  // Its asker started with the viewer, or since.
}

// Just enough of a thread to choose and rank it by. Where a thread is listed can give away as much
// as its card does, so a question with a hidden name has no time here, and is never `is_alongside`.
pub data Entry {
  id: Text,
  askings: List<Asking>,   // Its own comes first.
  unchecked_since: Date?,  // When it was asked or last found to be right. Only staff are told.
  topic: Topic,
  is_mine: Bool,  // The viewer asked one of its questions.
  is_retired: Bool,
  has_pinned_answer: Bool,
  is_answered: Bool,     // It has a pinned answer, or a reply from someone other than its asker.
  marks_by_others: Int,  // The viewer's own is left out, so a card stays put when it's marked.
}

pub fn Entry.own(self) -> read Asking { @askings[0] }

// Every thread that the viewer may read, newest first. A main thread stands for its duplicates.
pub fn State.entries(self, viewer: Viewer) -> List<Entry> {
  claim @is_listed_by(viewer, result)

  var rows = @threads.all().to_list()
  rows.retain(((id, thread)) => may_read(viewer, thread) and not @is_duplicate(id))
  entries = rows.map(((id, thread)) => @entry(viewer, id, thread))
  prove identical(
    rows,
    @threads.entries().filter(row => @is_there_for(viewer, row.0) and @is_main(row.0)),
  )
  prove entries.map(entry => entry.id) == rows.map(row => row.0)
  prove entries.map(entry => entry.id) == @thread_ids_for(viewer)
  newest_first(entries)
}

// The viewer's own threads, newest first, even those that are duplicates.
pub fn State.asked_by(self, viewer: Viewer) -> List<Entry> {
  @entries_of(viewer, @threads.all_with_key(it => it.asker, viewer.id).keys())
}

// The threads that the viewer has marked, newest first. Only a mark's own reader is told whose it
// is.
pub fn State.marked_by(self, viewer: Viewer) -> List<Entry> {
  @entries_of(viewer, @marked_ids(viewer.id))
}

fn State.entries_of(self, viewer: Viewer, ids: [Text]) -> List<Entry> {
  claim every entry in result { @is_there_for(viewer, entry.id) }

  newest_first(ids.filter_map(id => @entry(viewer, id, try @find_thread(viewer, id))))
}

// Those whose time is hidden go last, and stay in the order of their random ids.
fn newest_first(take entries: List<Entry>) -> List<Entry> {
  claim is_permutation(result, old entries)

  entries.sort_by(entry => (entry.own().asked_at is none, -(entry.own().asked_at?.micros() else 0)))
  entries
}

fn State.entry(self, viewer: Viewer, id: Str, thread: Thread) -> Entry {
  claim result.id == id
  claim if @threads.row(id) == thread and @is_main(id) { @is_described_by(viewer, result) }

  tally = @tally(id, viewer.id)
  others = @duplicate_ids(id).map(other => @asking(viewer, other, @merged_thread(other)))
  has_pinned_answer = @has_pin(id)
  Entry {
    id,
    askings: [@asking(viewer, id, thread)] + others,
    unchecked_since: if viewer.is_staff { thread.unchecked_since() } else { none },
    topic: thread.question.topic,
    is_mine: @has_asked_in(id, thread, viewer.id),
    is_retired: thread.retirement is not none,
    has_pinned_answer,
    is_answered: has_pinned_answer or @has_reply_not_by(id, thread.asker_id),
    marks_by_others: tally.count - Int(tally.own is not none),
  }
}

fn State.asking(self, viewer: Viewer, id: Str, thread: Thread) -> Asking {
  is_hidden = thread.hides_name_from(viewer)
  Asking {
    id,
    day: @thread_day(thread),
    asked_at: if is_hidden { none } else { thread.asked_time() },
    is_alongside: not is_hidden
      and viewer.start_date is some(own)
      and @filing_date(thread.asker_id) >= own,
  }
}

fn Thread.asked_time(self) -> Moment { @asked_at else @asked_on.start_of_day() }

// ## What a list can rely on

pub spec fn State.is_described_by(self, viewer: Viewer, entry: Entry) -> Bool {
  entry.askings.first()?.id == entry.id
    and @saved_topic(entry.id) == entry.topic
    and entry.is_retired == not @is_current(entry.id)
    and entry.is_mine == @is_asked_in(entry.id, viewer.id)
    and entry.has_pinned_answer == @has_pinned_answer(entry.id)
    and entry.is_answered == @is_answered(entry.id)
    and every id: Text {
      entry.askings.any(it => it.id == id) == (@main_of(id) == entry.id)
    }
    and every it in entry.askings {
      @filed_day(it.id) == it.day and it.is_alongside == @is_alongside(viewer, it.id)
    }
}

// Whether these have each main thread that's there for the viewer once, as it's saved, and no
// other.
pub spec fn State.is_listed_by(self, viewer: Viewer, entries: [Entry]) -> Bool {
  is_permutation(entries.map(entry => entry.id), @thread_ids_for(viewer))
    and every entry in entries { @is_described_by(viewer, entry) }
}
