// These tests break each rule in rules.stet on purpose. The mutations never do, so nothing else
// would notice if a rule were weakened or removed.
import ../share/days { date }

// Ann started on February 18, Bo on February 27, and Cy on March 1. Olga is orientation staff. Ann
// has asked about payday, and Bo has replied and marked it. He also replied while he was staff.
// Cy's reply is pinned, and Ann's threads about parking and her badge are retired. Sam is staff
// too, and has a start date.
fn sample() -> State {
  var forum = State {}
  forum.start_dates.put("ann", date("2027-02-18"))
  forum.start_dates.put("bo", date("2027-02-27"))
  forum.threads.put("payday", thread_by("ann", "2027-02-20"))
  forum.replies.put(("payday", "bo's"), reply_by("bo"))
  forum.marks.put(("payday", "bo"), Mark { made_on: date("2027-02-28") })
  forum.start_dates.put("cy", date("2027-03-01"))
  forum.start_dates.put("sam", date("2026-01-05"))
  forum.threads.put("parking", Thread {
    ..thread_by("ann", "2027-02-20"),
    retirement: retirement(),
  })

  forum.replies.put(("parking", "bo's"), reply_by("bo"))
  forum.replies.put(("parking", "olga's"), reply_by("olga"))
  forum.threads.put("badge", Thread { ..thread_by("ann", "2027-02-20"), retirement: retirement() })
  forum.replies.put(("payday", "pinned"), Reply { ..reply_by("cy"), is_pinned: true })
  forum.replies.put(("payday", "as staff"), Reply { ..reply_by("bo"), is_from_staff: true })
  forum.threads.put("lunch", thread_by("ann", "2027-02-21"))
  forum.date_requests.put("cy", request_by("cy"))
  add_responses(edit forum)
  add_merged_thread(edit forum)
  forum
}

// Each of these threads of Ann's has just what its id says.
fn add_responses(edit forum: State) {
  for id in ["self-pinned", "answered", "marked", "self-answered"] {
    forum.threads.put(id, thread_by("ann", "2027-02-20"))
  }

  anns = Reply { ..reply_by("ann"), written_on: date("2027-02-20") }
  forum.replies.put(("self-pinned", "ann's"), Reply { ..anns, is_pinned: true })
  forum.replies.put(("answered", "ann's"), anns)
  forum.replies.put(("answered", "bo's"), reply_by("bo"))
  put_mark(edit forum, "bo", thread_id: "marked")
  forum.replies.put(("self-answered", "ann's"), anns)
}

// Bo's "duplicate" is merged into Ann's "main", and has a reply of his. His "garage" is merged into
// her "car park", which is retired.
fn add_merged_thread(edit forum: State) {
  forum.threads.put("main", thread_by("ann", "2027-02-20"))
  forum.threads.put("duplicate", thread_by("bo", "2027-02-28"))
  forum.replies.put(("duplicate", "bo's"), reply_by("bo"))
  put_merge(edit forum, "duplicate", "main")
  forum.threads.put("garage", thread_by("bo", "2027-02-28"))
  forum.threads.put("car park", Thread {
    ..thread_by("ann", "2027-02-20"),
    retirement: retirement(),
  })

  put_merge(edit forum, "garage", "car park")
}

fn put_merge(edit forum: State, id: Str, main_id: Str) { forum.merges.put(id, Merge { main_id }) }

fn request_by(owner: Str) -> Private<DateRequest> {
  Private(owner, DateRequest { start_date: date("2027-03-08"), note: "" })
}

fn retirement() -> Retirement {
  Retirement { retired_on: date("2027-03-01"), reason: "We've moved." }
}

fn put_mark(
  edit forum: State,
  reader_id: Str,
  made_on: Str = "2027-03-01",
  thread_id: Str = "payday",
) {
  forum.marks.put((thread_id, reader_id), Mark { made_on: date(made_on) })
}

fn reply_by(author_id: Str) -> Reply {
  Reply {
    author_id,
    written_at: date("2027-03-01").start_of_day(),
    written_on: date("2027-03-01"),
    is_from_staff: author_id == "olga",
    text: "The 25th.",
  }
}

fn thread_by(asker_id: Str, asked_on: Str) -> Thread {
  question = Question { title: "When is payday?", details: "", topic: :pay, hides_name: false }
  Thread { asker_id, asked_on: date(asked_on), asked_at: date(asked_on).start_of_day(), question }
}

// Returns whether the rules let `user_id` make this edit on March 1.
fn is_allowed(user_id: Str, make_edit: fn(edit State)) -> Bool {
  role = if user_id is "olga" | "sam" { Role.staff } else { Role.member }
  before = sample()
  var after = copy before
  var tx = saved_state.fake_tx(user_id, date("2027-03-01").start_of_day(), role.rank())
  make_edit(edit after)
  saved_state.run_rules(before, after, edit tx)
  tx.broken_rule is none
}

test "only staff can set someone else's name" {
  expect is_allowed(each("ann", "olga"), forum => forum.names.put("ann", "Ann"))
  expect not is_allowed("bo", forum => forum.names.put("ann", "Ann"))
}

test "only orientation staff can change a start date" {
  (person, start) = (each("ann", "bo", "di"), date("2027-01-04"))
  expect is_allowed("olga", forum => forum.start_dates.put(person, start))
  expect not is_allowed(each("ann", "di"), forum => forum.start_dates.put(person, start))
  expect not is_allowed("cy", forum => forum.start_dates.remove("cy"))
}

test "only staff can change the time zone" {
  expect is_allowed("olga", forum => { forum.time_zone = "Asia/Tokyo" })
  expect not is_allowed("ann", forum => { forum.time_zone = "Asia/Tokyo" })
}

test "a question is asked in your own name, today, and keeps that name and date" {
  expect is_allowed("bo", forum => forum.threads.put("new", thread_by("bo", "2027-03-01")))
  expect not is_allowed("bo", forum => forum.threads.put("new", thread_by("bo", "2027-02-28")))
  anns = thread_by("ann", "2027-03-01")
  expect not is_allowed(each("bo", "olga"), forum => forum.threads.put("new", anns))
  expect not is_allowed("ann", forum => forum.threads.put("payday", anns))
  expect not is_allowed("ann", forum => forum.threads.put("payday", thread_by("bo", "2027-02-20")))

  (id, asked_on) = each(("new", "2027-03-01"), ("payday", "2027-02-20"))
  mistimed = Thread { ..thread_by("ann", asked_on), asked_at: each(none, some(Moment.epoch())) }
  expect not is_allowed("ann", forum => forum.threads.put(id, mistimed))
}

test "everything has a start date to be filed by" {
  expect not is_allowed("olga", forum => forum.threads.put("new", thread_by("olga", "2027-03-01")))
  expect not is_allowed("olga", forum => forum.start_dates.remove(each("ann", "bo")))
  expect not is_allowed("olga", forum => put_mark(edit forum, "olga"))
  expect is_allowed("olga", forum => forum.start_dates.remove("cy"))
}

test "a reply is written in your own name, now, and keeps that name and time" {
  expect is_allowed("ann", forum => forum.replies.put(("payday", "new"), reply_by("ann")))
  forged = each(
    reply_by("ann"),
    Reply { ..reply_by("bo"), is_from_staff: true },
    Reply { ..reply_by("bo"), written_at: Moment.epoch() },
    Reply { ..reply_by("bo"), written_on: date("2027-02-28") },
    Reply { ..reply_by("bo"), written_on: none },
  )
  expect not is_allowed("bo", forum => forum.replies.put(("payday", each("new", "bo's")), forged))
}

test "nothing is left without its thread" {
  expect not is_allowed("ann", forum => forum.replies.put(("nothing", "new"), reply_by("ann")))
  expect not is_allowed("ann", forum => forum.threads.remove("payday"))
  expect not is_allowed("cy", forum => put_mark(edit forum, "cy", thread_id: "nothing"))
}

test "a hire can only add so many questions and replies in a day" {
  (user, count) = (each("ann", "olga"), each(100, 101))
  is_within = count == 100 or user == "olga"
  expect is_within == is_allowed(user, forum => {
    for number in 0..count { forum.replies.put(("lunch", "{number}"), reply_by(user)) }
  })

  expect is_within == is_allowed(user, forum => {
    if user == "olga" { forum.start_dates.put(user, date("2026-01-05")) }
    for number in 0..count { forum.threads.put("{number}", thread_by(user, "2027-03-01")) }
  })
}

test "a mark is your own, is made today, and keeps its date" {
  expect is_allowed("cy", forum => put_mark(edit forum, "cy"))
  expect is_allowed("bo", forum => forum.marks.remove(("payday", "bo")))
  expect not is_allowed(each("bo", "olga"), forum => put_mark(edit forum, "cy"))
  expect not is_allowed(each("ann", "olga"), forum => forum.marks.remove(("payday", "bo")))
  expect not is_allowed("cy", forum => put_mark(edit forum, "cy", made_on: "2027-02-28"))
  expect not is_allowed("bo", forum => put_mark(edit forum, "bo"))
}

test "nobody marks their own question, or the thread that it's merged into" {
  user = each("bo", "cy")
  expect (user == "cy") == is_allowed(user, forum => put_mark(edit forum, user, thread_id: "main"))
  expect not is_allowed("ann", forum => put_mark(edit forum, "ann"))
}

test "only orientation staff can pin, unpin, retire, take down or restore" {
  user = each("ann", "bo", "cy", "olga")
  for id in ["bo's", "pinned"] {
    expect (user == "olga") == is_allowed(user, forum => {
      _ = forum.replies.update(("payday", id), reply => { reply.is_pinned = not reply.is_pinned })
    })
  }

  for id in ["payday", "parking"] {
    expect (user == "olga") == is_allowed(user, forum => {
      _ = forum.threads.update(id, thread => {
        thread.retirement = if thread.retirement is none { retirement() } else { none }
      })
    })

    expect (user == "olga") == is_allowed(user, forum => {
      _ = forum.threads.update(id, thread => {
        thread.retirement = Retirement { ..retirement(), is_taken_down: true }
      })
    })
  }
}

test "only orientation staff can say that a thread is still right, today, and not if it's retired" {
  (user, id, checked_on) =
    (each("ann", "bo", "olga"), each("payday", "parking"), each("2027-03-01", "2027-09-01"))
  expect (user == "olga" and id == "payday" and checked_on == "2027-03-01")
    == is_allowed(user, forum => {
      _ = forum.threads.update(id, thread => { thread.checked_on = date(checked_on) })
    })

  vouched = Thread { ..thread_by("bo", "2027-03-01"), checked_on: date("2027-03-01") }
  expect not is_allowed("bo", forum => forum.threads.put("new", vouched))
}

test "a retired thread takes no new replies or marks" {
  user = each("cy", "olga")
  expect not is_allowed(user, forum => forum.replies.put(("parking", "new"), reply_by(user)))
  expect not is_allowed("cy", forum => put_mark(edit forum, "cy", thread_id: "parking"))
}

test "nobody edits a retired thread or its replies, but to hide or show the asker's name" {
  for user in ["bo", "olga"] {
    expect is_allowed(user, forum => forum.replies.remove(("parking", "{user}'s")))
    expect not is_allowed(user, forum => {
      _ = forum.replies.update(("parking", "{user}'s"), reply => { reply.text = "Never." })
    })
  }

  expect not is_allowed("ann", forum => forum.threads.remove("badge"))
  first = thread_by("ann", "2027-02-20").question
  (question, is_only_name) = each(
    (Question { ..first, title: "Can I skip training?" }, false),
    (Question { ..first, details: "In December." }, false),
    (Question { ..first, topic: :office, hides_name: true }, false),
    (Question { ..first, hides_name: true }, true),
  )
  expect is_only_name == is_allowed("ann", forum => {
    _ = forum.threads.update("badge", thread => { thread.question = question })
  })
}

test "only its asker can reword or delete a question" {
  user = each("ann", "bo", "olga")
  expect (user == "ann") == is_allowed(user, forum => {
    _ = forum.threads.update("lunch", thread => { thread.question.title = "Is it today?" })
  })

  expect (user == "ann") == is_allowed(user, forum => forum.threads.remove("lunch"))
}

test "a hire can't reword a question that has a pinned answer, another's reply or mark, or duplicates" {
  first = thread_by("ann", "2027-02-20")
  (question, is_same_words) = each(
    (Question { ..first.question, title: "Can I skip training?" }, false),
    (Question { ..first.question, details: "In December." }, false),
    (Question { ..first.question, topic: :office, hides_name: true }, true),
  )
  for id in ["payday", "self-pinned", "answered", "marked", "main", "self-answered"] {
    expect (is_same_words or id == "self-answered")
      == is_allowed("ann", forum => forum.threads.put(id, Thread { ..first, question }))
  }
}

test "only its author can reword a reply, and a hire can't while it's pinned" {
  (user, id) = (each("ann", "bo", "cy", "olga"), each("bo's", "pinned"))
  is_free_to = user == "bo" and id == "bo's"
  expect is_free_to == is_allowed(user, forum => {
    _ = forum.replies.update(("payday", id), reply => { reply.text = "Never." })
  })

  expect (is_free_to or user == "olga")
    == is_allowed(user, forum => forum.replies.remove(("payday", id)))
}

test "only orientation staff can put words under their badge" {
  expect is_allowed("olga", forum => forum.replies.put(("payday", "new"), reply_by("olga")))
  expect is_allowed("bo", forum => forum.replies.remove(("payday", "as staff")))
  expect not is_allowed("bo", forum => {
    _ = forum.replies.update(("payday", "as staff"), reply => { reply.text = "Never." })
  })
}

test "only staff can answer someone else's request" {
  expect is_allowed("ann", forum => forum.date_requests.put("ann", request_by("ann")))
  expect not is_allowed("ann", forum => forum.date_requests.put("ann", request_by("bo")))
  expect not is_allowed(
    each("bo", "olga"),
    forum => forum.date_requests.put("ann", request_by("ann")),
  )
  expect is_allowed("olga", forum => forum.date_requests.remove("cy"))
  expect not is_allowed("bo", forum => forum.date_requests.remove("cy"))
}

test "only orientation staff can merge or separate" {
  user = each("ann", "bo", "olga")
  expect (user == "olga") == is_allowed(user, forum => put_merge(edit forum, "lunch", "main"))
  expect (user == "olga") == is_allowed(user, forum => put_merge(edit forum, "duplicate", "lunch"))
  expect (user == "olga") == is_allowed(user, forum => forum.merges.remove("duplicate"))
}

test "merging or separating changes no question, reply, pin, mark or start date" {
  (step, other_change) = (each(0..3), each(0..5))
  expect (step == 0) == is_allowed("sam", forum => {
    match other_change {
      0 => forum.threads.put("new", thread_by("sam", "2027-03-01"))
      1 => forum.replies.remove(("duplicate", "bo's"))
      2 => _ = forum.replies.update(("payday", "pinned"), reply => { reply.is_pinned = false })
      3 => put_mark(edit forum, "sam")
      else => forum.start_dates.put("bo", date("2027-01-04"))
    }

    if step == 1 { put_merge(edit forum, "lunch", "main") }
    if step == 2 { forum.merges.remove("duplicate") }
  })
}

test "a duplicate's main thread exists, isn't a duplicate, and isn't taken down" {
  expect not is_allowed("olga", forum => {
    put_merge(edit forum, "lunch", each("nothing", "duplicate", "lunch"))
  })

  expect not is_allowed("olga", forum => put_merge(edit forum, "main", "lunch"))
  expect not is_allowed("ann", forum => forum.threads.remove("main"))
  is_taken_down = each(false, true)
  expect is_taken_down != is_allowed("olga", forum => {
    _ = forum.threads.update("main", it => {
      it.retirement = Retirement { ..retirement(), is_taken_down }
    })
  })
}

test "a duplicate exists, and is never retired by itself" {
  expect not is_allowed("olga", forum => put_merge(edit forum, each("nothing", "parking"), "main"))
  expect not is_allowed("olga", forum => {
    _ = forum.threads.update("duplicate", thread => { thread.retirement = retirement() })
  })
}

fn set_retirement(edit forum: State, id: Str, retirement: Retirement?) {
  _ = forum.threads.update(id, thread => { thread.retirement = retirement })
}

test "taking a thread down makes no retired thread current" {
  down = Retirement { ..retirement(), is_taken_down: true }
  (id, stays_retired) = (each("car park", "lunch"), each(true, false))
  expect stays_retired == is_allowed("olga", forum => {
    set_retirement(edit forum, id, down)
    forum.merges.remove("garage")
    if stays_retired { set_retirement(edit forum, "garage", retirement()) }
  })

  expect not is_allowed("olga", forum => {
    set_retirement(edit forum, "lunch", down)
    set_retirement(edit forum, "badge", none)
  })

  expect is_allowed("olga", forum => forum.merges.remove("garage"))
}

test "a duplicate is frozen as a retired thread is" {
  expect not is_allowed("cy", forum => forum.replies.put(("duplicate", "new"), reply_by("cy")))
  expect not is_allowed("cy", forum => put_mark(edit forum, "cy", thread_id: "duplicate"))
  expect is_allowed("bo", forum => forum.replies.remove(("duplicate", "bo's")))
  expect not is_allowed("bo", forum => {
    _ = forum.replies.update(("duplicate", "bo's"), reply => { reply.text = "Never." })
  })

  is_only_name = each(true, false)
  expect is_only_name == is_allowed("bo", forum => {
    _ = forum.threads.update("duplicate", thread => {
      if is_only_name { thread.question.hides_name = true } else { thread.question.topic = :work }
    })
  })
}
