// The rules that every change has to keep, whichever mutation, job or sign-up made it. A change
// that breaks one saves nothing, and each `proved require` proves that no mutation can.
part of state

pub State is saved_state.Stored {
  keeps_members = true
  keeps_jobs = true
  staff_role = Role.staff.rank()  // The lowest rank for an export that takes `Staff`.

  fn rules(before: State, after: State, edit tx: Tx) {
    // A new table won't compile until it's listed here. Give it rules in one of the groups below.
    State {
      time_zone,
      names: _,
      start_dates: _,
      date_requests: _,
      threads: _,
      merges: _,
      replies: _,
      marks: _,
    } = after

    change = Change {
      user_id: tx.user_id,
      is_staff: tx.role >= Role.staff.rank(),
      time: tx.now,
      today: after.date_at(tx.now),
    }

    // Keep a `proved require` here, or those in the groups aren't passed on to each mutation.
    kept_zone = tx.keeps_rule(
      "only staff can change the time zone",
      time_zone == before.time_zone or change.is_staff,
    )
    proved require kept_zone

    check_people(before, after, change, edit tx)
    check_posting(before, after, change, edit tx)
    check_editing(before, after, change, edit tx)
    check_curation(before, after, change, edit tx)
    check_frozen(before, after, edit tx)
    check_merging(before, after, change, edit tx)
  }

  // These are also tested on the rows that a new release starts with.
  fn invariants(before: State, after: State, edit checks: saved_state.Checks) {
    State { start_dates, threads, merges, replies, marks, .. } = after

    kept_days = checks.keeps_rule(
      "everything has a start date to be filed by",
      threads.all_new_values(before.threads, it => it.asker_id, id => start_dates.has(id))
        and marks.all_changes(before.marks, (key, _, now) => now is none or start_dates.has(key.1))
        and start_dates.all_changes(before.start_dates, (id, _, now) => {
          now is not none or not after.has_filed(id)
        }),
    )
    proved require kept_days

    kept_threads = checks.keeps_rule(
      "nothing is left without its thread",
      replies.all_changes(before.replies, (key, was, _) => was is not none or threads.has(key.0))
        and marks.all_changes(before.marks, (key, was, _) => was is not none or threads.has(key.0))
        and threads.all_changes(before.threads, (id, _, now) => {
          now is not none or (replies.count_under(id) == 0 and marks.count_under(id) == 0)
        }),
    )
    proved require kept_threads

    has_mains = merges.all_new_values(before.merges, it => it.main_id, id => after.may_be_main(id))
      and merges.all_changes(before.merges, (id, was, _) => {
        was is not none or not after.has_duplicates(id)
      })
      and threads.all_changes(before.threads, (id, _, _) => {
        after.may_be_main(id) or not before.may_be_main(id) or not after.has_duplicates(id)
      })

    kept_mains = checks.keeps_rule(
      "a duplicate's main thread exists, isn't a duplicate, and isn't taken down",
      has_mains,
    )
    proved require kept_mains

    has_own_threads = merges.all_changes(before.merges, (id, was, _) => {
      was is not none or after.may_be_duplicate(id)
    })
      and threads.all_changes(before.threads, (id, _, _) => {
        after.may_be_duplicate(id) or not before.may_be_duplicate(id) or not merges.has(id)
      })

    kept_duplicates =
      checks.keeps_rule("a duplicate exists, and is never retired by itself", has_own_threads)
    proved require kept_duplicates

    // Those two look only at the rows that changed. This shows that they're enough.
    proved require if checks.have_passed() and has_mains and has_own_threads {
      after.has_sound_merges() or not before.has_sound_merges()
    }
  }
}

// Who is making a change, and when. Each `keeps_` method judges one row, which `was` one thing and
// is `now` another. A row is none before it's added, and after it's removed.
data Change { user_id: Text, is_staff: Bool, time: Moment, today: Date }

// ## People

fn check_people(before: State, after: State, change: Change, edit tx: Tx) {
  State { names, start_dates, date_requests, .. } = after

  only_own_name = names.all_changes(before.names, (id, _, _) => id == change.user_id)
  kept_names =
    tx.keeps_rule("only staff can set someone else's name", only_own_name or change.is_staff)
  proved require kept_names

  kept_requests = tx.keeps_rule(
    "only staff can answer someone else's request",
    date_requests.all_changes(before.date_requests, (id, was, now) => {
      (now is none or now?.owner == id)
        and (id == change.user_id or (change.is_staff and was is not none))
    }),
  )
  proved require kept_requests

  kept_start_dates = tx.keeps_rule(
    "only orientation staff can change a start date",
    start_dates.all_changes(before.start_dates, (_, _, _) => change.is_staff),
  )
  proved require kept_start_dates
}

// ## Posting and marking

fn check_posting(before: State, after: State, change: Change, edit tx: Tx) {
  State { threads, replies, marks, .. } = after

  kept_askers = tx.keeps_rule(
    "a question is asked in your own name, today, and keeps that name and date",
    threads.all_changes(before.threads, (_, was, now) => change.keeps_asker(was, now)),
  )
  proved require kept_askers

  kept_authors = tx.keeps_rule(
    "a reply is written in your own name, now, and keeps that name and time",
    replies.all_changes(before.replies, (_, was, now) => change.keeps_author(was, now)),
  )
  proved require kept_authors

  poster = (change.user_id, change.today)
  has_room_to_ask = threads.count_by(it => it.asker_on, poster) <= max_posts_a_day
  has_room_to_reply = replies.count_by(it => it.author_on, poster) <= max_posts_a_day
  kept_limits = tx.keeps_rule(
    "a hire can only add so many questions and replies in a day",
    change.is_staff
      or (threads.all_changes(before.threads, (_, was, _) => was is not none or has_room_to_ask)
        and replies.all_changes(
          before.replies,
          (_, was, _) => was is not none or has_room_to_reply,
        )),
  )
  proved require kept_limits

  kept_marks = tx.keeps_rule(
    "a mark is your own, is made today, and keeps its date",
    marks.all_changes(before.marks, (key, was, now) => change.keeps_mark(key.1, was, now)),
  )
  proved require kept_marks

  kept_askers_out = tx.keeps_rule(
    "nobody marks their own question, or the thread that it's merged into",
    marks.all_changes(before.marks, (key, _, now) => {
      now is none or after.ids_in(key.0).all(id => threads.get(id)?.asker_id != key.1)
    }),
  )
  proved require kept_askers_out
}

fn Change.keeps_asker(self, was: Thread?, now: Thread?) -> Bool {
  thread = now else return true
  signature = (thread.asker_id, thread.asked_on, thread.asked_at)
  earlier = was else return signature == (@user_id, @today, some(@time))
  signature == (earlier.asker_id, earlier.asked_on, earlier.asked_at)
}

fn Change.keeps_author(self, was: Reply?, now: Reply?) -> Bool {
  reply = now else return true
  signature = (reply.author_id, reply.is_from_staff, reply.written_at, reply.written_on)
  earlier = was else return signature == (@user_id, @is_staff, @time, some(@today))
  signature == (earlier.author_id, earlier.is_from_staff, earlier.written_at, earlier.written_on)
}

fn Change.keeps_mark(self, reader_id: Str, was: Mark?, now: Mark?) -> Bool {
  if reader_id != @user_id { return false }
  mark = now else return true
  mark.made_on == (was?.made_on else @today)
}

// ## Editing and deleting

fn check_editing(before: State, after: State, change: Change, edit tx: Tx) {
  State { threads, merges, replies, marks, .. } = after

  kept_questions = tx.keeps_rule(
    "only its asker can reword or delete a question",
    threads.all_changes(before.threads, (_, was, now) => change.keeps_question(was, now)),
  )
  proved require kept_questions

  kept_replies = tx.keeps_rule(
    "only its author can reword a reply, and a hire can't while it's pinned",
    replies.all_changes(before.replies, (_, was, now) => change.keeps_reply(was, now)),
  )
  proved require kept_replies

  kept_badges = tx.keeps_rule(
    "only orientation staff can put words under their badge",
    change.is_staff or replies.all_changes(before.replies, (_, was, now) => {
      now?.is_from_staff != true or (was?.is_from_staff == true and was?.text == now?.text)
    }),
  )
  proved require kept_badges

  kept_pinned_words = tx.keeps_rule(
    "a hire can't reword a question that has a pinned answer",
    change.hire_rewords_only(before, after, id => replies.count_by(it => it.pinned_in, id) == 0),
  )
  proved require kept_pinned_words

  kept_shared_words = tx.keeps_rule(
    "a hire can't reword a question that someone else has replied to or marked",
    change.hire_rewords_only(before, after, id => {
      marks.count_under(id) == 0
        and replies.all().under(id).values().all(reply => reply.author_id == change.user_id)
    }),
  )
  proved require kept_shared_words

  kept_main_words = tx.keeps_rule(
    "a hire can't reword a question that has duplicates",
    change.hire_rewords_only(before, after, id => merges.count_by(it => it.main, id) == 0),
  )
  proved require kept_main_words
}

fn Change.keeps_question(self, was: Thread?, now: Thread?) -> Bool {
  earlier = was else return true
  earlier.asker_id == @user_id or now?.question == earlier.question
}

// Staff may delete anyone's reply, but can't put words in their mouth.
fn Change.keeps_reply(self, was: Reply?, now: Reply?) -> Bool {
  earlier = was else return true
  is_theirs = earlier.author_id == @user_id and (@is_staff or not earlier.is_pinned)
  reply = now else return is_theirs or @is_staff
  is_theirs or reply.text == earlier.text
}

// Whether each question that a hire has reworded, if any, is one that `is_free` to be.
fn Change.hire_rewords_only(self, before: State, after: State, is_free: fn(Text) -> Bool) -> Bool {
  @is_staff or after.threads.all_changes(before.threads, (id, was, now) => {
    not is_reworded(was, now) or is_free(id)
  })
}

fn is_reworded(was: Thread?, now: Thread?) -> Bool {
  (some(earlier), some(thread)) = (was, now) else return false
  earlier.question.title != thread.question.title
    or earlier.question.details != thread.question.details
}

// ## Pinning and retiring

fn check_curation(before: State, after: State, change: Change, edit tx: Tx) {
  State { threads, merges, replies, .. } = after

  kept_curation = tx.keeps_rule(
    "only orientation staff can pin, unpin, retire, take down or restore",
    change.is_staff
      or (threads.all_changes(before.threads, (_, was, now) => was?.retirement == now?.retirement)
        and replies.all_changes(before.replies, (_, was, now) => is_pinned(was) == is_pinned(now))),
  )
  proved require kept_curation

  kept_checks = tx.keeps_rule(
    "only orientation staff can say that a thread is still right, today, and not if it's retired",
    threads.all_changes(before.threads, (id, was, now) => {
      now is none
        or now?.checked_on == was?.checked_on
        or (change.is_staff and now?.checked_on == change.today and before.is_open(id))
    }),
  )
  proved require kept_checks

  takes_nothing_down =
    threads.all_changes(before.threads, (_, was, now) => is_down(was) or not is_down(now))
  revives_nothing = tx.keeps_rule(
    "taking a thread down makes no retired thread current",
    takes_nothing_down
      or (threads.all_changes(before.threads, (id, _, _) => not after.has_revived(before, id))
        and merges.all_changes(before.merges, (id, _, _) => not after.has_revived(before, id))),
  )
  proved require revives_nothing
}

fn is_pinned(reply: Reply?) -> Bool { reply?.is_pinned else false }

fn is_down(thread: Thread?) -> Bool { thread?.retirement?.is_taken_down else false }

fn State.has_revived(self, before: State, id: Str) -> Bool {
  before.counts_as_retired(id) and not @counts_as_retired(id)
}

// A duplicate is retired if its main thread is.
fn State.counts_as_retired(self, id: Str) -> Bool {
  @threads.get(@merges.get(id)?.main_id else id)?.retirement is not none
}

// ## Frozen threads, which are the retired ones and duplicates

fn check_frozen(before: State, after: State, edit tx: Tx) {
  State { threads, replies, marks, .. } = after

  adds_nothing_to_frozen = tx.keeps_rule(
    "a retired thread or a duplicate takes no new replies or marks",
    replies.all_changes(before.replies, (key, was, _) => was is not none or after.is_open(key.0))
      and marks.all_changes(before.marks, (key, was, _) => was is not none or after.is_open(key.0)),
  )
  proved require adds_nothing_to_frozen

  edits_nothing_frozen = tx.keeps_rule(
    "nobody edits a retired thread, a duplicate or their replies, but to hide or show a name",
    threads.all_changes(
      before.threads,
      (id, was, now) => before.is_open(id) or keeps_frozen_question(was, now),
    )
      and replies.all_changes(before.replies, (key, was, now) => {
        before.is_open(key.0) or now is none or now?.text == was?.text
      }),
  )
  proved require edits_nothing_frozen
}

fn State.is_open(self, thread_id: Str) -> Bool {
  @threads.get(thread_id)?.retirement is none and not @merges.has(thread_id)
}

fn keeps_frozen_question(was: Thread?, now: Thread?) -> Bool {
  earlier = was else return true
  thread = now else return false
  thread.question == Question { ..earlier.question, hides_name: thread.question.hides_name }
}

// ## Merging

fn check_merging(before: State, after: State, change: Change, edit tx: Tx) {
  State { start_dates, threads, merges, replies, marks, .. } = after

  keeps_merges = merges.all_changes(before.merges, (_, was, now) => was == now)
  kept_merges =
    tx.keeps_rule("only orientation staff can merge or separate", keeps_merges or change.is_staff)
  proved require kept_merges

  kept_merged_rows = tx.keeps_rule(
    "merging or separating changes no question, reply, pin, mark or start date",
    keeps_merges
      or (threads.all_changes(before.threads, (_, was, now) => was?.question == now?.question)
        and replies.all_changes(before.replies, (_, was, now) => was == now)
        and marks.all_changes(before.marks, (_, was, now) => was == now)
        and start_dates.all_changes(before.start_dates, (_, was, now) => was == now)),
  )
  proved require kept_merged_rows
}

// ## For the invariants

fn State.may_be_main(self, id: Str) -> Bool {
  @threads.get(id) is some(thread)
    and thread.retirement?.is_taken_down != true
    and not @merges.has(id)
}

fn State.may_be_duplicate(self, id: Str) -> Bool {
  @threads.get(id) is some(thread) and thread.retirement is none
}
