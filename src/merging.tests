import tasks
import test_tabs { css }
import server/scenarios { TestClient, becomes_true, move_clock, wait }
import ./browse { Filter, Status }
import ./curation
import ./desk
import ./front_page
import ./helpers {
  asked, charted, hire, invited, is_warned, listed, main_id_of, mark, merge_into, merging_call, pin,
  replied, restoring, retire_thread, revise, rewording, seen_question, separate_thread, separating,
  signed_in, summary_for, take_thread_down, unnamed,
}
import ./journal
import ./main { play }
import ./marks
import ./payday_story { Payday, discussed_payday, merged_payday, refile_after_restart }
import ./people
import ./replies
import ./similar
import ./threads

with scenarios

test "a merge brings along the first thread's duplicates, and each is separated alone" {
  play(() => {
    ann = hire("ann", 12)
    (anns, fays, guss) =
      (asked(ann, "Payday?"), asked(hire("fay", 13), "Pay?"), asked(hire("gus", 11), "Wages?"))
    merge_into(guss, fays)
    late = separating(guss)
    merge_into(fays, anns)
    expect [anns, fays, guss].map(id => main_id_of(id)) == [none, some(anns), some(anns)]
    expect signed_in("admin").send(late) fails e and e.code == "changed_elsewhere"

    separate_thread(fays)
    expect [anns, fays, guss].map(id => main_id_of(id)) == [none, none, some(anns)]
    expect separate_thread(fays) fails e and e.message.contains("already been separated")
    _ = replied(ann, fays, "It's open again.")
  })
}

test "a duplicate is frozen, and its main thread can't be reworded or deleted" {
  play(() => {
    (ann, gus, cy, admin) = (hire("ann", 12), hire("gus", 11), hire("cy", 5), signed_in("admin"))
    (anns, guss) = (asked(ann, "Payday?"), asked(gus, "Wages?"))
    reply = replied(cy, guss, "Ask payroll.")
    mark(cy, guss)
    merge_into(guss, anns)

    expect revise(ann, anns, it => { it.title = "Parking?" }) fails e
      and e.message.contains("merged")
    expect ann.send(Server.threads.delete(seen_question(ann, anns))) fails e
      and e.message.contains("merged")
    revise(ann, anns, it => { it.topic = :pay })

    for anyone in [ann, copy gus, copy cy, admin] {
      expect replied(anyone, guss, "Hello?") fails e and e.message.contains("merged")
      expect mark(anyone, guss) fails e and e.message.contains("merged")
    }

    expect cy.send(rewording(reply)) fails e and e.message.contains("merged")
    cy.send(Server.replies.delete(Seen.of(reply)))
    expect revise(gus, guss, it => { it.topic = :pay }) fails e and e.message.contains("merged")
    expect gus.send(Server.threads.delete(seen_question(gus, guss))) fails e
      and e.message.contains("merged")
    revise(gus, guss, it => { it.hides_name = true })
  })
}

test "a merge is refused to hires, and for one thread, a retired one or a duplicate" {
  play(() => {
    (ann, admin) = (hire("ann", 12), signed_in("admin"))
    ids = ["Main", "Duplicate", "Retired", "Other"].map(title => asked(ann, title))
    [main, duplicate, retired, other] = ids else panic("there are four")
    merge_into(duplicate, main)
    retire_thread(retired)
    before = ids.map(id => admin.send(Server.threads.page(id)))

    expect ann.send(merging_call(other, main)) fails e and e.kind is :forbidden
    expect ann.send(separating(duplicate)) fails e and e.kind is :forbidden
    expect merge_into(other, other) fails e and e.message.contains("itself")
    expect merge_into(other, retired) fails e and e.message.contains("retired")
    expect merge_into(retired, other) fails e and e.message.contains("retired")
    expect merge_into(other, duplicate) fails e and e.message.contains("merged")
    expect merge_into(duplicate, other) fails e and e.message.contains("merged")
    expect retire_thread(duplicate) fails e and e.message.contains("merged")
    expect ids.map(id => admin.send(Server.threads.page(id))) == before
  })
}

test "a merge is refused if either question has been reworded since staff read it" {
  play(() => {
    ann = hire("ann", 12)
    (first, second) = (asked(ann, "Wages?"), asked(ann, "Payday?"))
    late = merging_call(first, second)
    revise(ann, each(first, second), it => { it.title = "Parking?" })
    expect signed_in("admin").send(late) fails e and e.code == "changed_elsewhere"
    expect main_id_of(first) is none
  })
}

test "of two staff who merge two threads into each other at the same time, just one succeeds" {
  play(() => {
    (ann, staff) = (hire("ann", 12), [signed_in("admin"), invited("olga", :staff).0])
    ids = [asked(ann, "Wages?"), asked(ann, "Payday?")]
    merges = [merging_call(ids[0], ids[1]), merging_call(ids[1], ids[0])]
    simulate(only: [], () => {
      statuses = tasks.map_index(2, turn => staff[turn].post_call(merges[turn]).status())
      winner = statuses.find_where(status => status < 300) else panic("neither succeeded")
      expect statuses[1 - winner] == 403
      expect main_id_of(ids[winner]) == ids[1 - winner] and main_id_of(ids[1 - winner]) is none
    })
  })
}

test "a duplicate is retired and restored with its main thread, and is current once separated" {
  play(() => {
    (ann, admin) = (hire("ann", 12), signed_in("admin"))
    (main, duplicate) = (asked(ann, "Payday?"), asked(ann, "Wages?"))
    merge_into(duplicate, main)
    retire_thread(main)
    expect summary_for(ann, duplicate).retirement?.reason == "We've moved."
    expect admin.send(restoring(duplicate)) fails e and e.message.contains("merged")
    admin.send(restoring(main))
    expect summary_for(ann, duplicate).retirement is none

    retire_thread(main)
    separate_thread(duplicate)
    expect summary_for(ann, duplicate).retirement is none
    expect summary_for(ann, main).retirement is not none
  })
}

test "taking a thread down separates it from the others" {
  play(() => {
    ann = hire("ann", 12)
    (main, first, second, third) =
      (asked(ann, "Payday?"), asked(ann, "Wages?"), asked(ann, "Pay?"), asked(ann, "Salary?"))
    for id in [first, second, third] { merge_into(id, main) }
    take_thread_down(first)
    expect main_id_of(first) is none and main_id_of(second) == main
    take_thread_down(main)
    for id in [second, third] {
      expect main_id_of(id) is none and summary_for(ann, id).retirement is none
    }
  })
}

// Bo's thread has a pinned answer, and is merged into Ann's.
fn merge_outdated_answer() -> Payday {
  payday = Payday()
  pin(replied(signed_in("admin"), payday.duplicate, "The 15th"))
  merge_into(payday.duplicate, payday.main)
  payday
}

fn answers_around(reader: TestClient) -> List<Text> {
  reader.open_tab("/").texts(css("#around :is(.title, .answer)"))
}

test "taking down a retired main thread leaves its duplicate retired, for the earlier reason"
    with test_tabs {
  play(() => {
    Payday { main, duplicate, .. } = merge_outdated_answer()
    (fay, admin) = (hire("fay", 2), signed_in("admin"))
    admin.send(Server.curation.retire(seen_question(admin, main), "Payday has moved"))
    wait(48h)
    admin.send(Server.curation.take_down(seen_question(admin, main), "Has bank details"))
    expect main_id_of(duplicate) is none and answers_around(fay).is_empty()

    tab = fay.open_tab("/questions?status=retired")
    expect tab.texts(css(".title")) == ["First salary date?"]
    tab.click("First salary date?")
    expect tab.texts(css(".alert :is(strong, p)"))
      == ["Retired on Mar 3, 2027, so don't rely on it", "Payday has moved"]
    expect not fay.post_call(Server.threads.page(duplicate)).body.contains("bank")

    admin.send(restoring(main))
    expect summary_for(fay, duplicate).retirement is not none and answers_around(fay).is_empty()
    admin.send(restoring(duplicate))
    expect answers_around(fay) == ["First salary date?", "The 15th"]
  })
}

test "the dialog says that duplicates stay retired just if they will, and each is restored alone"
    with test_tabs {
  play(() => {
    Payday { cy, main, duplicate, .. } = merge_outdated_answer()
    (other, admin) = (asked(cy, "Wages?"), signed_in("admin"))
    merge_into(other, main)
    (id, is_retired) = (each(main, duplicate), each(true, false))
    if is_retired { retire_thread(main) }
    tab = admin.open_tab("/questions/{id}")
    tab.click("Take down")
    line = "Its duplicates stay retired, and each has to be restored by itself. Hires will still read the earlier reason on them: “We've moved.”"
    expect tab.is_visible(line) == (is_retired and id == main)
    tab.type("Why should it come down?", "Has bank details")
    tab.click("Take down thread")

    if is_retired or id == duplicate { admin.send(restoring(duplicate)) }
    expect summary_for(admin, duplicate).retirement is none
    expect (summary_for(admin, other).retirement is not none) == is_retired
  })
}

test "a duplicate's hidden name keeps the take-down's date off all that were retired with it" {
  play(() => {
    Payday { ann, bo, cy, di, main, duplicate: bos } = merge_outdated_answer()
    cys = asked(cy, "Wages?")
    merge_into(cys, main)
    retire_thread(main)

    // The main thread's own hidden name doesn't count, since other hires can't tell that it's
    // there.
    revise(ann, main, it => { it.hides_name = true })
    take_thread_down(main)
    expect is_dated(di, bos) and is_dated(di, cys) and is_dated(ann, main)

    revise(bo, bos, it => { it.hides_name = true })
    expect not is_dated(di, bos) and not is_dated(di, cys) and not is_dated(ann, main)
    for reader in [bo, signed_in("admin")] {
      expect is_dated(reader, bos) and is_dated(reader, cys)
    }

    signed_in("admin").send(restoring(bos))
    expect is_dated(di, cys) and is_dated(ann, main)
  })
}

fn is_dated(reader: TestClient, id: Str) -> Bool {
  summary_for(reader, id).retirement?.retired_on is not none
}

test "taking down a current main thread leaves its duplicate current" with test_tabs {
  play(() => {
    Payday { main, duplicate, .. } = merge_outdated_answer()
    fay = hire("fay", 2)
    wait(48h)
    take_thread_down(main)
    expect main_id_of(duplicate) is none and summary_for(fay, duplicate).retirement is none
    expect answers_around(fay) == ["First salary date?", "The 15th"]
  })
}

// ## Marks

// The counts on the main thread and on the duplicate.
fn Payday.mark_counts(self) -> (Int, Int) {
  (summary_for(@cy, @main).mark_count, summary_for(@cy, @duplicate).mark_count)
}

fn marks_of(reader: TestClient) -> List<(Text, Int?)> {
  reader.send(Server.journal.mine()).marked
    .map(it => (it.title, it.my_mark_day.map(day => Int(day))))
}

test "each person's marks count once in a merged thread, and an asker's don't" {
  play(() => {
    payday = discussed_payday()
    expect payday.mark_counts() == (2, 4)
    merge_into(payday.duplicate, payday.main)
    expect payday.mark_counts() == (3, 0) and summary_for(payday.cy, payday.main).reply_count == 1
    expect marks_of(payday.cy) == [("When is payday?", some(5))]
    for asker in [copy payday.ann, copy payday.bo] {
      expect mark(asker, payday.main) fails e and e.message.contains("You asked this")
      expect marks_of(asker).is_empty() and summary_for(asker, payday.main).my_mark_day is none
    }

    everyone = signed_in("admin").send(Server.people.list())
    expect everyone
        .filter(it => it.filed.marks > 0)
        .map(it => (it.name[..], it.filed.marks))
        .sorted()
      == [("Cy Okafor", 1), ("Di Moreau", 1), ("ed", 1)]

    separate_thread(payday.duplicate)
    expect payday.mark_counts() == (2, 4)
    expect marks_of(payday.cy) == [("When is payday?", some(7)), ("First salary date?", some(5))]
  })
}

test "marking a merged thread again changes nothing, and taking it back removes every mark" {
  play(() => {
    payday = merged_payday()
    for reader in [copy payday.cy, copy payday.di] { mark(reader, payday.main) }
    expect payday.mark_counts() == (3, 0) and marks_of(payday.cy) == [("When is payday?", some(5))]
    payday.cy.send(Server.marks.set(each(payday.main, payday.duplicate), false))
    expect payday.mark_counts() == (2, 0) and marks_of(payday.cy).is_empty()
    wait(24h)
    mark(payday.cy, payday.main)
    expect charted() == [(3, 1, 0), (8, 0, 1), (12, 1, 0), (22, 0, 2)]
    separate_thread(payday.duplicate)
    expect charted(topic: :pay) == [(5, 0, 1), (8, 0, 1), (12, 1, 0)]
    expect charted(topic: :work) == [(3, 1, 0), (14, 0, 1), (22, 0, 2)]
    expect payday.mark_counts() == (2, 3) and marks_of(payday.cy) == [("When is payday?", some(8))]
  })
}

test "someone who marks both threads as they're merged is counted once" {
  play(() => {
    (ann, cy, admin) = (hire("ann", 12), hire("cy", 5), signed_in("admin"))
    ids = [asked(ann, "Payday?"), asked(ann, "Wages?")]
    merging = merging_call(ids[1], ids[0])
    simulate(only: [], () => {
      statuses = tasks.map_index(3, turn => {
        if turn == 2 {
          admin.post_call(merging).status()
        } else {
          cy.post_call(Server.marks.set(ids[turn], true)).status()
        }
      })

      expect statuses[0] < 300 and (statuses[1] < 300 or statuses[1] == 403) and statuses[2] < 300
      expect summary_for(cy, ids[0]).mark_count == 1 and marks_of(cy) == [("Payday?", some(5))]
    })
  })
}

// ## The chart

test "the chart keeps each question on its day, and goes by the main thread's topic and retirement" {
  play(() => {
    payday = discussed_payday()
    expect charted() == [(3, 1, 0), (5, 0, 2), (7, 0, 1), (12, 1, 0), (14, 0, 1), (22, 0, 2)]
    merge_into(payday.duplicate, payday.main)
    merged = [(3, 1, 0), (5, 0, 1), (12, 1, 0), (22, 0, 2)]
    expect charted() == merged and charted(topic: :pay) == merged and charted(topic: :work) == []
    retire_thread(payday.main)
    expect charted() == merged and charted(skips_retired: true) == []
  })
}

test "a new start date refiles what's in a merged thread, even the marks that don't count" {
  play(() => {
    payday = merged_payday()
    refile_after_restart()
    expect charted() == [(5, 1, 0), (6, 0, 1), (12, 1, 0), (22, 0, 2)]
    separate_thread(payday.duplicate)
    expect payday.mark_counts() == (2, 4)
    expect charted()
      == [(5, 1, 0), (6, 0, 1), (7, 0, 1), (8, 0, 1), (12, 1, 0), (14, 0, 1), (22, 0, 2)]
  })
}

test "a merged thread is behind a bar once, with all that it adds" with test_tabs {
  play(() => {
    payday = merged_payday()
    for name in ["fay", "gus"] { merge_into(asked(hire(name, 3), "Wages?"), payday.main) }
    tab = signed_in("admin").open_tab("/confusion?day=5")
    expect tab.texts(css("#sources .title")) == ["When is payday?"]
    expect tab.texts(css("#sources .note")) == ["Asked 2 times on this day, with 1 mark"]
  })
}

// ## Lists

test "lists, searches and suggestions have the main thread in place of its duplicates, once" {
  play(() => {
    payday = merged_payday()
    cy = payday.cy
    main: List<Text> = ["When is payday?"]
    for search in ["", "salary", "payroll", "pay", "25th"] {
      expect listed(cy, Filter { search }) == main
    }

    expect listed(cy, Filter { from: 1, to: 4 }) == main and listed(cy, Filter { to: 12 }) == main
    expect listed(cy, Filter { search: "25th", to: 4 }) == main
    for filter in [
      Filter { from: 4, to: 11 },
      Filter { search: "salary 25th" },
      Filter { topic: :work },
    ] {
      expect listed(cy, filter).is_empty()
    }

    for title in ["salary date", "salary on payday"] {
      expect cy.send(Server.similar.to(title)).map(it => it.title) == main
    }

    desk = signed_in("admin").send(Server.desk.overview())
    expect desk.unpinned.total == 0 and desk.unanswered.total == 0
  })
}

test "a main thread's replies are its own, and the calendar has it once on each of its days" {
  play(() => {
    (ann, bo) = (hire("ann", 12), hire("bo", 3))
    main = asked(ann, "Payday?")
    for asker in [copy ann, copy bo, copy bo] {
      duplicate = asked(asker, "Wages?")
      pin(replied(ann, duplicate, "The 25th."))
      merge_into(duplicate, main)
    }

    expect listed(bo, Filter { status: :unanswered }) == ["Payday?"]
    expect signed_in("admin").send(Server.desk.overview()).unanswered.total == 1
    calendar = bo.send(Server.browse.list(Filter {}, 1)).calendar
    expect calendar.map(it => (Int(it.day), it.count)).sorted() == [(3, 1), (12, 1)]

    retire_thread(main)
    expect listed(bo, Filter {}).is_empty() and bo.send(Server.similar.to("wages")).is_empty()
    expect listed(bo, Filter { search: "wages", status: :retired }) == ["Payday?"]
  })
}

test "only a main thread gets old, and not its duplicate" {
  play(() => {
    payday = merged_payday()
    move_clock(24h * 181)
    admin = signed_in("admin")
    expect admin.send(Server.desk.overview()).aging.threads.map(it => it.id) == [payday.main]
    expect admin.send(Server.threads.page(payday.main)).is_aging
    expect not admin.send(Server.threads.page(payday.duplicate)).is_aging
  })
}

// ## The front page

// Where each thread is on the reader's front page, in order.
fn places(reader: TestClient) -> List<Text> {
  page = reader.send(Server.front_page.mine()) else panic("every hire has a front page")
  page.around.threads.map(it => "Earlier: {it.title}")
    + page.alongside.threads.map(it => "Alongside: {it.title}")
    + page.week.flat_map(coming => coming.shelf.threads.map(it => "Day {coming.day}: {it.title}"))
    + page.unanswered.threads.map(it => "Passed: {it.title}")
}

test "a merged thread is met at each stage where it was asked, but not by those who asked" {
  play(() => {
    payday = merged_payday()

    // It's March 3, so these are on days 3, 8 and 12.
    (fay, gus, hal) = (hire("fay", 1), hire("gus", 6), hire("hal", 10))
    expect places(fay) == ["Earlier: When is payday?"] and places(hal) == places(fay)
    expect places(gus) == ["Day 12: When is payday?"]
    expect places(payday.bo).is_empty() and places(payday.ann).is_empty()

    retire_thread(payday.main)
    for reader in [fay, gus, hal] { expect places(reader).is_empty() }
  })
}

test "a merged thread is listed once around today, and once in the coming week" {
  play(() => {
    (anns, fays) = (asked(hire("ann", 12), "Payday?"), asked(hire("fay", 13), "Pay?"))
    merge_into(asked(hire("gus", 11), "Wages?"), fays)
    merge_into(fays, anns)
    expect places(hire("hal", 11)) == ["Earlier: Payday?", "Day 12: Payday?"]
    expect places(hire("ida", 14)) == ["Alongside: Payday?", "Passed: Payday?"]
    expect places(hire("jo", 5)) == ["Day 11: Payday?"]
  })
}

test "a merged thread takes the best place that any of its questions would, with all its marks" {
  play(() => {
    (ann, bo, cy, di) = (hire("ann", 40), hire("bo", 11), hire("cy", 50), hire("di", 50))
    (main, old) = (asked(ann, "Main"), asked(bo, "Old duplicate"))
    marked = asked(bo, "Marked")
    reader = hire("ed", 10)
    merge_into(old, main)
    expect places(reader)[..2] == ["Earlier: Marked", "Earlier: Main"]

    merge_into(asked(bo, "New duplicate"), main)
    expect places(reader)[..2] == ["Earlier: Main", "Earlier: Marked"]
    mark(cy, marked)
    expect places(reader)[..2] == ["Earlier: Marked", "Earlier: Main"]

    separate_thread(old)
    for (marker, id) in [(cy, copy old), (di, copy main)] { mark(marker, id) }
    mark(ann, marked)
    merge_into(old, main)
    expect places(reader)[..2] == ["Earlier: Main", "Earlier: Marked"]
  })
}

test "a duplicate from the reader's very day puts its main thread first" {
  play(() => {
    main = asked(hire("ann", 13), "Main")
    mark(hire("cy", 50), asked(signed_in("ann"), "Marked"))
    merge_into(asked(hire("bo", 12), "Duplicate"), main)
    wait(24h)
    expect places(hire("ed", 11))[..2] == ["Earlier: Main", "Earlier: Marked"]
  })
}

// ## Pages and cards

test "a duplicate's page keeps its words and replies, and shows the main thread's pinned answers"
    with test_tabs {
  play(() => {
    payday = merged_payday()
    _ = replied(payday.cy, payday.main, "Thanks!")
    tab = payday.cy.open_tab("/questions/{payday.duplicate}")
    expect tab.texts(css("h1")) == ["First salary date?"]
      and tab.attribute(css(".leaf"), "aria-label") == "Day 3"
    expect tab.texts(css(".reply .prose")) == ["The 25th.", "Ask payroll."]
    expect tab.texts(css("#main-answers .prose")) == ["The 25th."] and tab.is_visible("1 reply")
    expect tab.count(css("main :is(button, textarea, .mark)")) == 0

    tab.click("When is payday?")
    expect tab.texts(css("h1")) == ["When is payday?"] and tab.texts(css(".mark .count")) == ["3"]
    expect tab.is_visible("You marked this on your day 5.") and tab.is_visible("Also asked as")
    tab.click("First salary date?")
    expect tab.address() == "/questions/{payday.duplicate}"
  })
}

test "a main thread names its duplicates lowest day first, and staff separate one on its page"
    with test_tabs {
  play(() => {
    (anns, fays) = (asked(hire("ann", 12), "Payday?"), asked(hire("fay", 13), "Pay?"))
    merge_into(asked(hire("gus", 11), "Wages?"), fays)
    merge_into(fays, anns)
    front = hire("hal", 11).open_tab("/")
    expect front.texts(css("#around .also-asked")) == ["Also asked on days 11 and 13"]

    office = signed_in("admin").open_tab("/questions/{anns}")
    expect office.texts(css("#duplicates a")) == ["Wages?", "Pay?"]
    expect office.texts(css("#duplicates small")) == ["Day 11", "Day 13"]
    office.click("Pay?")
    office.click("Separate")
    expect office.count(css("#merged")) == 0 and office.is_visible("Post reply")
    expect becomes_true(15s, () => front.texts(css(".also-asked")) == ["Also asked on day 11"])
  })
}

test "cards have the main thread's pinned answer, and its duplicates' days as they're refiled"
    with test_tabs {
  play(() => {
    payday = merged_payday()
    front = hire("fay", 1).open_tab("/")
    expect front.texts(css("#around :is(.title, .answer, .also-asked)"))
      == ["When is payday?", "The 25th.", "Also asked on day 3"]
    yours = payday.bo.open_tab("/yours")
    expect yours.texts(css("#asked :is(.title, .answer, .badge)"))
      == ["First salary date?", "The 25th.", "Merged", "The work itself"]
    expect yours.count(css(".mark")) == 0

    refile_after_restart()
    front.reload()
    expect front.texts(css(".also-asked")) == ["Also asked on day 5"]
  })
}

test "a duplicate with a hidden name lists its main thread with the earlier hires', and says so"
    with test_tabs {
  play(() => {
    (main, cy) = (asked(hire("ann", 12), "Payday?"), hire("cy", 5))
    duplicate = cy.send(Server.threads.ask(unnamed("Wages?")))
    _ = replied(cy, duplicate, "Still waiting.")
    merge_into(duplicate, main)

    di = hire("di", 5)
    (front, line) = (di.open_tab("/"), "Questions with hidden names are listed here")
    expect front.texts(css("#around .title")) == ["Payday?"]
      and front.has_text(css("#around"), line)
    expect not di.post_call(Server.threads.page(main)).body.contains(`"cy"`)
    sent = di.post_call(Server.threads.page(duplicate)).body
    expect sent.contains("Still waiting.")
      and not sent.contains(`"cy"`)
      and not sent.contains("2027-")

    own = cy.open_tab("/questions/{duplicate}")
    expect own.has_text(css("#merged"), "Your name stays hidden here")
    own.click("Show my name")
    expect becomes_true(15s, () => front.texts(css("#alongside .title")) == ["Payday?"])
    expect front.count(css("#around .title")) == 0 and not front.has_text(css("main"), line)
  })
}

test "a merge changes no reply's name, since one that vanished would say who hid theirs" {
  play(() => {
    (ann, cy, di) = (hire("ann", 12), hire("cy", 5), hire("di", 5))
    main = ann.send(Server.threads.ask(unnamed("Payday?")))
    duplicate = cy.send(Server.threads.ask(unnamed("Wages?")))
    for id in [main, duplicate] {
      for (author, text) in [(ann, "The 25th?"), (cy, "Yes.")] { pin(replied(author, id, text)) }
    }

    merge_into(duplicate, main)
    page = di.send(Server.threads.page(duplicate))
    answers = page.main?.answers else panic("it's a duplicate")
    expect page.replies.map(it => it.author?.name else "") == ["ann", ""]
    expect answers.map(it => it.author?.name else "") == ["", "cy"]
    expect answers.all(it => it.written_at is none)
  })
}

test "after a take-down, no screen has a word of that thread beside the other" with test_tabs {
  play(() => {
    payday = merged_payday()
    is_main_down = each(true, false)
    if is_main_down { retire_thread(payday.main) }
    (down, kept, reader, words) = if is_main_down {
      (payday.main, payday.duplicate, payday.bo, ["payday", "25th"])
    } else {
      (payday.duplicate, payday.main, payday.cy, ["salary", "payroll"])
    }

    take_thread_down(down)
    summary = summary_for(reader, kept)
    expect (summary.retirement is not none) == is_main_down
    expect summary.mark_count == if is_main_down { 4 } else { 2 }
    for search in words {
      for status in Status.all { expect listed(reader, Filter { search, status }).is_empty() }
    }

    for address in ["/", "/questions", "/questions?status=retired", "/yours", "/questions/{kept}"] {
      screen = reader.open_tab(address).screen()
      expect words.all(word => not screen.contains(word))
      expect not screen.contains("Also asked") and not screen.contains("Merged")
    }
  })
}

// ## Merging from a thread's page

test "staff pick a suggestion or a search result, see both threads, and confirm" with test_tabs {
  play(() => {
    payday = discussed_payday()
    (_, old) = (asked(payday.cy, "Is my salary monthly?"), asked(payday.cy, "Old salary dates"))
    retire_thread(old)
    merge_into(asked(payday.cy, "Which date is the party?"), asked(payday.cy, "Any parties?"))
    address = "/questions/{payday.duplicate}"
    expect not payday.bo.open_tab(address).is_visible("Merge")

    tab = invited("olga", :staff).0.open_tab(address)
    tab.click("Merge")
    expect tab.texts(css("dialog .title")).sorted() == ["Any parties?", "Is my salary monthly?"]
    tab.click(css("dialog .title", text: "Any parties?"))
    expect tab.texts(css("dialog h3")) == ["First salary date?", "Any parties?"]
    tab.click("Back")

    tab.type("Search for the main thread", "payroll")
    expect tab.is_visible("0 other threads match.")
    tab.type("Search for the main thread", "y")
    expect tab.texts(css("dialog .title"))[0] == "When is payday?"
    expect tab.texts(css("dialog small"))[0] == "Day 12 · 1 reply · 2 marks · Has a pinned answer"
    tab.press("enter")
    expect tab.texts(css("dialog h3")) == ["First salary date?", "When is payday?"]
    expect main_id_of(payday.duplicate) is none
    tab.click("Merge threads")
    expect tab.count(css("dialog")) == 0 and tab.texts(css("#merged a")) == ["When is payday?"]
    expect tab.texts(css(".question button")) == ["Take down"]
    tab.click("Take down")
    expect tab.has_text(css("dialog"), "It's also separated")
  })
}

test "merging by a search brings no warning about unsaved text" with test_tabs {
  play(() => {
    id = Payday().duplicate
    tab = signed_in("admin").open_tab("/questions/{id}")
    tab.click("Merge")
    tab.type("Search for the main thread", "nunez")
    buttons = each(["Merge threads"].list(), ["Back", "Cancel"].list(), ["Cancel"].list())
    if buttons[0] != "Cancel" { tab.click(css("dialog .title", text: "When is payday?")) }
    for button in buttons {
      expect not is_warned(tab)
      tab.click(button)
    }

    wait(15s)
    expect not is_warned(tab) and (main_id_of(id) is not none) == (buttons[0] == "Merge threads")
  })
}

test "staff who are looking at two threads are told if either is reworded, or deleted"
    with test_tabs {
  play(() => {
    ann = hire("ann", 12)
    (first, second) = (asked(ann, "Payday in May?"), asked(ann, "When is payday?"))
    tab = signed_in("admin").open_tab("/questions/{first}")
    tab.click("Merge")
    tab.click(css("dialog .title"))
    revise(ann, each(first, second), it => { it.title = "Parking?" })
    wait(each(0s, 15s))
    tab.click("Merge threads")
    expect main_id_of(first) is none and tab.texts(css("dialog h3")).has("Parking?")

    // They've been told, so a second press is their decision.
    is_deleted = each(false, true)
    if is_deleted { ann.send(Server.threads.delete(seen_question(ann, second))) }
    wait(15s)
    tab.click("Merge threads")
    expect (main_id_of(first) is none) == is_deleted
    expect tab.has_text(css("main"), "That question has been deleted.") == is_deleted
  })
}
