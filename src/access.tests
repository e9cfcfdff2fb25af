import calls { Edit, Seen }
import server/access_test { Customer }
import server/request_search
import server/scenarios { TestClient, anonymous, move_clock }
import server/two_worlds
import ../share/days { date }
import ../share/topics { Topic }
import ./curation
import ./date_requests
import ./helpers {
  asked, discuss_door_codes, hire, id_of, invited, joined, mark, merge_into, merging_call, pin,
  question, replied, restoring, retire_thread, revise, rewording, seen_question, set_date,
  signed_in, take_thread_down, unnamed,
}
import ./main { play }
import ./marks
import ./merging
import ./people
import ./replies
import ./state { SeenDuplicate, SeenMerge, SeenQuestion, SeenReply }
import ./threads
import ./time_zone

// This fails if a user can see or change what's another's, or use what's only for staff. It finds
// each export by itself. The list is of what the forum is meant to share.
test "each route keeps users apart" with scenarios {
  set_time_limit(5m)
  access_test.run(play, set_up_users, [
    :shared("/_calls/account/join"),
    :shared("/_calls/reset/*"),
    :shared("/_calls/threads/page"),
    :shared("/_calls/browse/*"),
    :shared("/_calls/similar/to"),
    :shared("/_calls/front_page/mine"),
    :shared("/_calls/marks/set"),
    :shared("/_calls/replies/add"),
  ])
}

// The test above lets a `:shared` route send anything. Those below each play a scene twice,
// changing only a secret, and fail if any route then sends an outsider something different.
test "only staff can tell what a member's email address is" with scenarios {
  set_time_limit(5m)
  two_worlds.run(play, worlds => {
    (admin, bo) = (signed_in("admin"), hire("bo", 3))
    _ = worlds.secretly_either(
      owner: admin,
      outsiders: [bo, anonymous()],
      () => admin.post_call(Server.people.invite("Ann", "ann@example.com", :member, none)),
      () => admin.post_call(Server.people.invite("Ann", "amy@example.com", :member, none)),
    )
    try_to_set_time_zone(bo)
  })
}

test "another hire can't tell which of two people hid their name" with scenarios {
  set_time_limit(5m)
  two_worlds.run(play, worlds => {
    (ann, bo, cy) = (hire("ann", 12), hire("bo", 12), hire("cy", 11))
    named = asked(hire("di", 40), "Where am I?")
    _ = worlds.secretly_either(
      owner: signed_in("admin"),
      outsiders: [cy, anonymous()],
      () => ask_and_reply_unnamed(ann, named),
      () => ask_and_reply_unnamed(bo, named),
    )
    expect cy.send(Server.merging.candidates(named, "way")) fails e and e.kind is :forbidden
    try_to_set_time_zone(cy)
  })
}

// A question's day and its date would add up to its asker's start date. Cy started with Bo and
// after Ann, so this also shows that Cy's front page doesn't sort the question by who started
// first.
test "another hire can't tell when a question with a hidden name was asked, answered or merged"
    with scenarios {
  set_time_limit(5m)
  two_worlds.run(play, worlds => {
    (ann, bo, cy, di) = (hire("ann", 12), hire("bo", 11), hire("cy", 11), hire("di", 40))
    titles = ["Where am I?", "Which way?", "Who are you?", "What's that?"]
    named = titles.map(title => asked(di, title)) + [asked(cy, "Why me?")]

    // Midnight is in 15 hours, so each asks on their own day 12.
    _ = worlds.secretly_either(
      owner: signed_in("admin"),
      outsiders: [cy, anonymous()],
      () => discuss_unnamed_after(ann, di, named, 14h),
      () => discuss_unnamed_after(bo, di, named, 16h),
    )
    expect cy.send(merging_call(named[0], named[1])) fails e and e.kind is :forbidden
    try_to_set_time_zone(cy)
  })
}

// Both worlds take the same steps, so that they draw the same random id, and end at the same time.
// It all takes under a day, since after that the two worlds' new session cookies differ.
fn discuss_unnamed_after(
  asker: TestClient,
  helper: TestClient,
  named: [Text],
  delay: Duration,
) -> scenarios.Reply {
  move_clock(delay)
  (current, retired) = (discuss_unnamed(asker, helper), discuss_unnamed(asker, helper))
  retire_thread(retired)

  // These are merged with threads that show their dates, each way round, and retired with them.
  merge_into(discuss_unnamed(asker, helper), named[0])
  merge_into(discuss_unnamed(asker, helper), named[1])
  retire_thread(named[1])
  main_id = discuss_unnamed(asker, helper)
  merge_into(named[2], main_id)
  retire_thread(main_id)

  // This one is retired by a take-down, beside a duplicate and a main thread that show their dates.
  for id in [discuss_unnamed(asker, helper), copy named[3]] { merge_into(id, named[4]) }
  retire_thread(named[4])
  take_thread_down(named[4])

  move_clock(17h - delay)
  asker.post_call(Server.threads.page(current))
}

// Does all that can be done to a thread but retire or merge it, and returns its id.
fn discuss_unnamed(asker: TestClient, helper: TestClient) -> Text {
  id = asker.send(Server.threads.ask(unnamed("Am I lost?")))
  _ = (replied(asker, id, "Still lost."), replied(helper, id, "So was I."))
  pin(replied(signed_in("admin"), id, "Come and see us."))
  mark(helper, id)
  signed_in("admin").send(Server.curation.say_still_right(id))
  id
}

// The test can't make up this call by itself.
fn try_to_set_time_zone(outsider: TestClient) {
  expect outsider.send(Server.time_zone.set(Edit.of("UTC", "Asia/Tokyo"))) fails e
    and e.kind is :forbidden
}

// One such question stays by itself, and another is merged into `main_id`.
fn ask_and_reply_unnamed(asker: TestClient, main_id: Str) -> scenarios.Reply {
  duplicate_id = asker.send(Server.threads.ask(unnamed("Which way?")))
  _ = replied(asker, duplicate_id, "Any way.")
  merge_into(duplicate_id, main_id)
  id = asker.send(Server.threads.ask(unnamed("Am I lost?")))
  asker.post_call(Server.replies.add(id, "Still lost."))
}

test "an asker can't tell who marked their question" with scenarios {
  set_time_limit(5m)
  two_worlds.run(play, worlds => {
    (ann, bo, cy) = (hire("ann", 12), hire("bo", 3), hire("cy", 40))
    marking = Server.marks.set(asked(ann, "When is payday?"), true)
    _ = worlds.secretly_either(
      owner: signed_in("admin"),
      outsiders: [ann, anonymous()],
      () => bo.post_call(marking),
      () => cy.post_call(marking),
    )
    try_to_set_time_zone(ann)
  })
}

// Once the clock has moved on by a day, the two worlds' new session cookies differ whatever the
// secret is. So signing in is left out.
test "no hire can tell that staff found a thread still right" with scenarios {
  set_time_limit(5m)
  two_worlds.run(
    play,
    worlds => {
      id = asked(hire("ann", 12), "When is payday?")
      _ = hire("bo", 14)
      move_clock(24h * 181)
      (admin, ann, bo) = (signed_in("admin"), signed_in("ann"), signed_in("bo"))
      _ = worlds.secretly(
        owner: admin,
        outsiders: [ann, bo, anonymous()],
        () => admin.post_call(Server.curation.say_still_right(id)),
      )
      for outsider in [ann, bo] { try_to_set_time_zone(outsider) }
    },
    except: ["POST /_calls/account/sign_in"],
  )
}

test "someone with no start date can't tell that anything was asked" with scenarios {
  set_time_limit(5m)
  two_worlds.run(play, worlds => {
    (ann, stranger) = (hire("ann", 12), joined("mal"))
    _ = worlds.secretly(
      owner: ann,
      outsiders: [stranger, anonymous()],
      () => ann.post_call(Server.threads.ask(question("When is payday?"))),
    )
    try_to_set_time_zone(stranger)
  })
}

test "another hire can't tell a thread that's taken down from none, even if they took part"
    with scenarios {
  set_time_limit(5m)
  two_worlds.run(play, worlds => {
    (ann, bo, cy) = (hire("ann", 12), hire("bo", 14), hire("cy", 12))
    other = asked(cy, "How do I get in?")
    _ = worlds.secretly(owner: ann, outsiders: [bo, cy, anonymous()], () => {
      (id, duplicate_id) = (discuss_door_codes(ann, bo), discuss_door_codes(ann, bo))
      pin(replied(signed_in("admin"), id, "Never post a code."))
      for merged_id in [duplicate_id, other] { merge_into(merged_id, id) }
      for merged_id in [duplicate_id, id] { take_thread_down(merged_id) }
      ann.post_call(Server.threads.page(id))
    })

    try_to_set_time_zone(bo)
  })
}

// The test above can't make up the calls that quote a row, as a screen that's behind would.
test "each call about a thread that's taken down is answered as if it had been deleted"
    with scenarios {
  play(() => {
    (ann, bo) = (hire("ann", 12), hire("bo", 14))
    (down, deleted) = (discuss_door_codes(ann, bo), asked(ann, "Is my door code 4417?"))
    reply = replied(bo, down, "Or 9920.")
    ann.send(Server.threads.delete(seen_question(ann, deleted)))
    take_thread_down(down)
    caller = if each(true, false) { bo } else { hire("cy", 12) }
    expect answers_about(caller, reply)
      == answers_about(caller, SeenReply { ..reply, thread_id: deleted })
    expect ann.send(Server.threads.page(down)).replies.map(it => it.text[..])
      == ["Mine is 9902.", "Or 9920."]
  })
}

fn answers_about(caller: TestClient, reply: SeenReply) -> List<(Int, Text)> {
  (id, first) = (reply.thread_id, question("Is my door code 4417?"))
  answers = [
    caller.post_call(Server.threads.page(id)),
    caller.post_call(Server.threads.update(id, Edit.of(first, question("Why?")))),
    caller.post_call(Server.threads.delete(Seen.of(SeenQuestion { id, question: first }))),
    caller.post_call(Server.replies.add(id, "Hello?")),
    caller.post_call(rewording(reply)),
    caller.post_call(rewording(SeenReply { ..reply, text: "A guess." })),
    caller.post_call(Server.replies.delete(Seen.of(reply))),
    caller.post_call(Server.marks.set(id, true)),
    caller.post_call(Server.marks.set(id, false)),
  ]
  answers.map(answer => (Int(answer.status()), copy answer.body))
}

// This sends thousands of made-up requests, and fails if one breaks a rule, panics or gets a 500.
test "no request breaks a rule" (seed: request_search.Seed) with scenarios {
  set_time_limit(5m)
  request_search.run(play, seed, set_up_users)
}

// List what a lower role may use after `except`, so that a route that's added later is refused too.
const only_for_admins = """
  /_calls/people/* except /_calls/people/list /_calls/people/invite /_calls/people/withdraw
  /_calls/people/set_disabled
  """

// This is called for each of two users, on one server. If the test can't make an export work, it
// prints a line to add here, and a release waits for that.
fn set_up_users(name: Str) -> Customer {
  (user, signed_out, admin) = (hire(name, 12), joined("old-{name}"), signed_in("admin"))
  expect signed_out.post("/_calls/sign_out", "").status() == 204
  ((clerk, _), (leaver, leaver_id)) =
    (invited("clerk-{name}", :staff), invited("left-{name}", :staff))
  write_and_change(user, name)
  curate(user, admin, name)
  set_dates(user, admin, name)
  invite_and_withdraw(admin, name)
  request_dates(user, admin, name)
  Customer {
    people: [user],
    staff: [copy admin, copy clerk],  // They may see every user's data.
    staff_only: [
      "/_calls/people/*", "/_calls/confusion/*", "/_calls/curation/*", "/_calls/desk/*",
      "/_calls/merging/*",
      "/_calls/date_requests/open", "/_calls/date_requests/approve",
      "/_calls/date_requests/decline", "/_calls/start_dates/set", "/_calls/time_zone/*",
    ],
    refused: [(signed_out, "/_calls/account/me"), (clerk, only_for_admins)],
    leavers: [(leaver, admin.new_call(Server.people.set_disabled(leaver_id, true)))],
  }
}

// The test can't make up a call that has to quote a row, so this shows it one of each.
fn write_and_change(user: TestClient, name: Str) {
  thread_id = asked(user, "{name}'s question")
  (kept, deleted) =
    (replied(user, thread_id, "{name}'s reply"), replied(user, thread_id, "{name}'s slip"))
  _ = user.send(
    Server.replies.update(thread_id, kept.id, Edit.of(kept.text, "{name}'s better reply"))
  )
  user.send(Server.replies.delete(Seen.of(deleted)))
  for title in ["{name}'s better question", "{name}'s question"] {
    revise(user, thread_id, it => { it.title = title })
  }

  for topic in Topic.all[..] + [Topic.tools] {
    revise(user, thread_id, it => { it.topic = topic })
  }

  user.send(Server.threads.delete(seen_question(user, asked(user, "{name}'s second question"))))
}

fn curate(user: TestClient, admin: TestClient, name: Str) {
  thread_id = asked(user, "{name}'s old question")
  answer = replied(user, thread_id, "{name}'s answer")
  for is_pinned in [true, false, true] { pin(answer, is_pinned) }
  admin.send(Server.curation.say_still_right(thread_id))
  retire_thread(thread_id)
  take_thread_down(thread_id)
  admin.send(restoring(thread_id))

  // One is left apart and one merged, so that each call works when it's sent again. The usual
  // helpers would sign in so often that the other user's admin would be signed out.
  (apart, merged) = (asked(user, "{name}'s repeat"), asked(user, "{name}'s second repeat"))
  main = seen_question(admin, thread_id).value
  merges = [apart, merged].map(id => SeenMerge { duplicate: seen_question(admin, id).value, main })
  for merge in merges { admin.send(Server.merging.merge(Seen.of(merge))) }
  for id in [merged, apart] {
    admin.send(Server.merging.separate(Seen.of(SeenDuplicate { id, main_id: thread_id })))
  }

  admin.send(Server.merging.merge(Seen.of(merges[1])))
}

// The search replays these calls, and each only works on the value that it quotes. So these helpers
// leave each date, request and zone as their first call found it.
fn request_dates(user: TestClient, admin: TestClient, name: Str) {
  sending = Server.date_requests.send(date("2027-02-23"), "{name}'s note")
  user.send(sending)
  request = admin.send(Server.date_requests.open()).first_where(it => it.name == name)
  proposal = Seen.of(request?.proposal else panic("it isn't listed"))
  admin.send(Server.date_requests.decline(proposal))
  user.send(sending)
  admin.send(Server.date_requests.approve(proposal))
  _ = admin.send(set_date(id_of(admin, name), "2027-02-23", "2027-02-18"))
  user.send(sending)
}

// This refiles a hire who has both asked and marked, to before their first day and back.
fn set_dates(user: TestClient, admin: TestClient, name: Str) {
  mark(user, asked(hire("peer-{name}", 3), "A question for {name} to mark"))
  _ = admin.send(set_date(id_of(admin, name), "2027-02-18", "2027-03-08"))
  _ = admin.send(set_date(id_of(admin, name), "2027-03-08", "2027-02-18"))
  _ = admin.send(Server.time_zone.set(Edit.of("UTC", "Pacific/Honolulu")))
  _ = admin.send(Server.time_zone.set(Edit.of("Pacific/Honolulu", "UTC")))
}

fn invite_and_withdraw(admin: TestClient, name: Str) {
  guest = "guest-{name}"
  id = admin.send(Server.people.invite(guest, "{guest}@example.com", :member, date("2027-03-01")))
  admin.send(Server.people.set_role(id, :staff))
  admin.send(Server.people.withdraw(id))
}
