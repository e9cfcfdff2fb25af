// What the server saves. Rows are held in memory, and each change is synced to a log on disk before
// the reply is sent.
//
// A table that isn't `pub` can only be reached by this module's parts.
part access      // Who may see and do what.
part changes     // What people do to threads.
part duplicates  // Which threads count as one.
part facts       // What claims are measured against.
part filing      // Which day everything belongs to.
part privacy     // The proof that a hidden name stays hidden.
part responses   // Whether a thread has a reply, a pin or a mark.
part retirement  // Which threads are retired together, and who is shown the date.
part rules       // What no change may break.

// What a viewer is shown. The tables of threads, replies and marks are private, so these are all
// that a query can learn from them.
part reading/aging, reading/cards, reading/entries, reading/points, reading/replies, reading/search

import calls { Edit, Seen }
import json
import text_search
import time { Date }
import tzdata
import zone { Zone }
import server/backend { User }
import server/members
import server/private_rows { Private }
import server/saved_state { Tx }
import server/store
import ../share/days { Day, StartDate }
import ../share/topics { Topic }
import ./roles { Role }
import ./random_ids

// A form shows the message that follows each `where`.
pub type UserName = Text
  where not it.is_blank() and it.char_count() <= 100, "Enter a name of up to 100 characters."

pub type Title = Text
  where not it.is_blank() and it.char_count() <= 160, "Enter a question of up to 160 characters."

pub type Details = Text where it.char_count() <= 4_000, "Keep the details to 4,000 characters."

pub type ReplyText = Text
  where not it.is_blank() and it.char_count() <= 4_000, "Enter a reply of up to 4,000 characters."

pub type Reason = Text
  where not it.is_blank() and it.char_count() <= 300, "Give a reason of up to 300 characters."

// The most questions that a hire can add on one date, and the most replies. A thread's page and a
// search read every reply, so without this a few seconds of posting could break both for everyone.
const max_posts_a_day = 100

// All that an asker chooses.
pub data Question { title: Title, details: Details, topic: Topic, hides_name: Bool }

// A thread that's taken down is retired, and is also kept from every hire but its asker.
//
// If it was retired already, it and its duplicates get one date, and all have its id as their
// `group_id`. A hidden name on one has to hide that date on all, and since the take-down separates
// them, nothing else says that they share it. retirement.stet has the rest.
pub data Retirement {
  retired_on: Date,
  reason: Reason,
  is_taken_down: Bool = false,
  group_id: Text? = none,
}

// A thread has a date and no day. filing.stet says why. `asked_at` puts threads in order, and is
// none for those that the first release saved. `checked_on` is when staff last said that it's still
// right.
data Thread {
  asker_id: Text,
  asked_on: Date,
  question: Question,
  is_edited: Bool = false,
  retirement: Retirement? = none,
  asked_at: Moment? = none,
  checked_on: Date? = none,
}

data ThreadIndexes {
  asker: store.Index<Text>,
  asker_on: store.Index<(Text, Date)>,
  hidden_in: store.Index<Text>,  // The hidden names in each group, by `group_id`.
}

ThreadIndexes is store.Indexes<Text, Thread> {
  fn add_keys(edit self, _id: Text, thread: Thread) {
    @asker.add(thread.asker_id)
    @asker_on.add((thread.asker_id, thread.asked_on))
    if thread.question.hides_name
        and not thread.is_taken_down()
        and thread.retirement?.group_id is some(group_id) {
      @hidden_in.add(group_id)
    }
  }
}

// `is_from_staff` says what its author was when they wrote it. `written_on` is the date on the
// company's calendar then, and is none for those that the first two releases saved.
data Reply {
  author_id: Text,
  written_at: Moment,
  is_from_staff: Bool,
  text: ReplyText,
  is_edited: Bool = false,
  is_pinned: Bool = false,
  written_on: Date? = none,
}

data ReplyIndexes { pinned_in: store.Index<Text>, author_on: store.Index<(Text, Date)> }

ReplyIndexes is store.Indexes<(Text, Text), Reply> {
  fn add_keys(edit self, key: (Text, Text), reply: Reply) {
    if reply.is_pinned { @pinned_in.add(key.0) }
    if reply.written_on is some(date) { @author_on.add((reply.author_id, date)) }
  }
}

// "I wondered this too." Its key is the thread's id and the reader's, so nobody can have two.
data Mark { made_on: Date }

data MarkIndexes { reader: store.Index<Text> }

MarkIndexes is store.Indexes<(Text, Text), Mark> {
  fn add_keys(edit self, key: (Text, Text), _mark: Mark) { @reader.add(key.1) }
}

// Its key is the duplicate's id. It has no date, so nobody can be shown when it was made.
data Merge { main_id: Text }

data MergeIndexes { main: store.Index<Text> }

MergeIndexes is store.Indexes<Text, Merge> {
  fn add_keys(edit self, _id: Text, merge: Merge) { @main.add(merge.main_id) }
}

pub type RequestNote = Text where it.char_count() <= 300, "Keep the note to 300 characters."

// What someone says their start date is. The note may be personal, as when illness delayed them.
pub data DateRequest { start_date: StartDate, note: RequestNote, is_declined: Bool = false }

pub type State {
  pub time_zone: Text = "UTC",  // Everyone's day changes at midnight here.

  // By user id. Show these to others, and not email addresses.
  pub names: store.Table<Text, UserName> = store.Table(),

  // By user id. Having one is what lets a hire into the forum.
  start_dates: store.Table<Text, StartDate> = store.Table(),
  pub date_requests: store.Table<Text, Private<DateRequest>> = store.Table(),  // by user id

  threads: store.Table<Text, Thread, store.InMemory, ThreadIndexes> = store.Table(),
  merges: store.Table<Text, Merge, store.InMemory, MergeIndexes> = store.Table(),

  // Both of these have the thread's id first in their keys.
  replies: store.Table<(Text, Text), Reply, store.InMemory, ReplyIndexes> = store.Table(),
  marks: store.Table<(Text, Text), Mark, store.InMemory, MarkIndexes> = store.Table(),
}

pub State is store.Tables {
  threads as store.key_version(2, by: random_ids.upgrade)

  replies as store
    .key_version(2, by: random_ids.upgrade_pair)
    .key_version(3, by: random_ids.upgrade_reply)

  marks as store.key_version(2, by: random_ids.upgrade_pair)
}

pub const database = saved_state.Database<State>.new()

// Users sign in with an email address that they've shown is theirs. Their session is in a cookie.
pub const store_options: saved_state.Options = saved_state.Options {
  members: members.Options {
    token_transport: :cookie,
    names: :confirmed_emails,
    // So that an admin who leaves can be removed by another.
    top_role: Role.admin.rank(),
  },
}
