import tasks
import test_tabs { css }
import server/scenarios { becomes_true, wait }
import ./helpers {
  asked, hire, invited, is_warned, main_id_of, mark, merge_into, merging_call, pin, replied,
  restoring, retire_thread, revise, rewording, seen_question, separate_thread, separating,
  signed_in, summary_for, unnamed,
}
import ./main { play }
import ./payday_story { Payday, discussed_payday, merged_payday, refile_after_restart }
import ./replies
import ./threads

with scenarios

test "a merge brings along the first thread's duplicates, and each is separated alone" {
  play(() => {
    ann = hire("ann", 12)
    (anns, fays, guss) =
      (asked(ann, "Payday?"), asked(hire("fay", 13), "Pay?"), asked(hire("gus", 11), "Wages?"))
    merge_into(guss, fays)
    late = separating(guss)
    merge_into(fays, anns)
    expect [anns, fays, guss].map(id => main_id_of(id)) == [none, some(anns), some(anns)]
    expect signed_in("admin").send(late) fails e and e.code == "changed_elsewhere"

    separate_thread(fays)
    expect [anns, fays, guss].map(id => main_id_of(id)) == [none, none, some(anns)]
    expect separate_thread(fays) fails e and e.message.contains("already been separated")
    _ = replied(ann, fays, "It's open again.")
  })
}

test "a duplicate is frozen, and its main thread can't be reworded or deleted" {
  play(() => {
    (ann, gus, cy, admin) = (hire("ann", 12), hire("gus", 11), hire("cy", 5), signed_in("admin"))
    (anns, guss) = (asked(ann, "Payday?"), asked(gus, "Wages?"))
    reply = replied(cy, guss, "Ask payroll.")
    mark(cy, guss)
    merge_into(guss, anns)

    expect revise(ann, anns, it => { it.title = "Parking?" }) fails e
      and e.message.contains("merged")
    expect ann.send(Server.threads.delete(seen_question(ann, anns))) fails e
      and e.message.contains("merged")
    revise(ann, anns, it => { it.topic = :pay })

    for anyone in [ann, copy gus, copy cy, admin] {
      expect replied(anyone, guss, "Hello?") fails e and e.message.contains("merged")
      expect mark(anyone, guss) fails e and e.message.contains("merged")
    }

    expect cy.send(rewording(reply)) fails e and e.message.contains("merged")
    cy.send(Server.replies.delete(Seen.of(reply)))
    expect revise(gus, guss, it => { it.topic = :pay }) fails e and e.message.contains("merged")
    expect gus.send(Server.threads.delete(seen_question(gus, guss))) fails e
      and e.message.contains("merged")
    revise(gus, guss, it => { it.hides_name = true })
  })
}

test "a merge is refused to hires, and for one thread, a retired one or a duplicate" {
  play(() => {
    (ann, admin) = (hire("ann", 12), signed_in("admin"))
    ids = ["Main", "Duplicate", "Retired", "Other"].map(title => asked(ann, title))
    [main, duplicate, retired, other] = ids else panic("there are four")
    merge_into(duplicate, main)
    retire_thread(retired)
    before = ids.map(id => admin.send(Server.threads.page(id)))

    expect ann.send(merging_call(other, main)) fails e and e.kind is :forbidden
    expect ann.send(separating(duplicate)) fails e and e.kind is :forbidden
    expect merge_into(other, other) fails e and e.message.contains("itself")
    expect merge_into(other, retired) fails e and e.message.contains("retired")
    expect merge_into(retired, other) fails e and e.message.contains("retired")
    expect merge_into(other, duplicate) fails e and e.message.contains("merged")
    expect merge_into(duplicate, other) fails e and e.message.contains("merged")
    expect retire_thread(duplicate) fails e and e.message.contains("merged")
    expect ids.map(id => admin.send(Server.threads.page(id))) == before
  })
}

test "a merge is refused if either question has been reworded since staff read it" {
  play(() => {
    ann = hire("ann", 12)
    (first, second) = (asked(ann, "Wages?"), asked(ann, "Payday?"))
    late = merging_call(first, second)
    revise(ann, each(first, second), it => { it.title = "Parking?" })
    expect signed_in("admin").send(late) fails e and e.code == "changed_elsewhere"
    expect main_id_of(first) is none
  })
}

test "of two staff who merge two threads into each other at the same time, just one succeeds" {
  play(() => {
    (ann, staff) = (hire("ann", 12), [signed_in("admin"), invited("olga", :staff).0])
    ids = [asked(ann, "Wages?"), asked(ann, "Payday?")]
    merges = [merging_call(ids[0], ids[1]), merging_call(ids[1], ids[0])]
    simulate(only: [], () => {
      statuses = tasks.map_index(2, turn => staff[turn].post_call(merges[turn]).status())
      winner = statuses.find_where(status => status < 300) else panic("neither succeeded")
      expect statuses[1 - winner] == 403
      expect main_id_of(ids[winner]) == ids[1 - winner] and main_id_of(ids[1 - winner]) is none
    })
  })
}

test "a duplicate is retired and restored with its main thread, and is current once separated" {
  play(() => {
    (ann, admin) = (hire("ann", 12), signed_in("admin"))
    (main, duplicate) = (asked(ann, "Payday?"), asked(ann, "Wages?"))
    merge_into(duplicate, main)
    retire_thread(main)
    expect summary_for(ann, duplicate).retirement?.reason == "We've moved."
    expect admin.send(restoring(duplicate)) fails e and e.message.contains("merged")
    admin.send(restoring(main))
    expect summary_for(ann, duplicate).retirement is none

    retire_thread(main)
    separate_thread(duplicate)
    expect summary_for(ann, duplicate).retirement is none
    expect summary_for(ann, main).retirement is not none
  })
}

// ## Pages and cards

test "a duplicate's page keeps its words and replies, and shows the main thread's pinned answers"
    with test_tabs {
  play(() => {
    payday = merged_payday()
    _ = replied(payday.cy, payday.main, "Thanks!")
    tab = payday.cy.open_tab("/questions/{payday.duplicate}")
    expect tab.texts(css("h1")) == ["First salary date?"]
      and tab.attribute(css(".leaf"), "aria-label") == "Day 3"
    expect tab.texts(css(".reply .prose")) == ["The 25th.", "Ask payroll."]
    expect tab.texts(css("#main-answers .prose")) == ["The 25th."] and tab.is_visible("1 reply")
    expect tab.count(css("main :is(button, textarea, .mark)")) == 0

    tab.click("When is payday?")
    expect tab.texts(css("h1")) == ["When is payday?"] and tab.texts(css(".mark .count")) == ["3"]
    expect tab.is_visible("You marked this on your day 5.") and tab.is_visible("Also asked as")
    tab.click("First salary date?")
    expect tab.address() == "/questions/{payday.duplicate}"
  })
}

test "a main thread names its duplicates lowest day first, and staff separate one on its page"
    with test_tabs {
  play(() => {
    (anns, fays) = (asked(hire("ann", 12), "Payday?"), asked(hire("fay", 13), "Pay?"))
    merge_into(asked(hire("gus", 11), "Wages?"), fays)
    merge_into(fays, anns)
    front = hire("hal", 11).open_tab("/")
    expect front.texts(css("#around .also-asked")) == ["Also asked on days 11 and 13"]

    office = signed_in("admin").open_tab("/questions/{anns}")
    expect office.texts(css("#duplicates a")) == ["Wages?", "Pay?"]
    expect office.texts(css("#duplicates small")) == ["Day 11", "Day 13"]
    office.click("Pay?")
    office.click("Separate")
    expect office.count(css("#merged")) == 0 and office.is_visible("Post reply")
    expect becomes_true(15s, () => front.texts(css(".also-asked")) == ["Also asked on day 11"])
  })
}

test "cards have the main thread's pinned answer, and its duplicates' days as they're refiled"
    with test_tabs {
  play(() => {
    payday = merged_payday()
    front = hire("fay", 1).open_tab("/")
    expect front.texts(css("#around :is(.title, .answer, .also-asked)"))
      == ["When is payday?", "The 25th.", "Also asked on day 3"]
    yours = payday.bo.open_tab("/yours")
    expect yours.texts(css("#asked :is(.title, .answer, .badge)"))
      == ["First salary date?", "The 25th.", "Merged", "The work itself"]
    expect yours.count(css(".mark")) == 0

    refile_after_restart()
    front.reload()
    expect front.texts(css(".also-asked")) == ["Also asked on day 5"]
  })
}

test "a duplicate with a hidden name lists its main thread with the earlier hires', and says so"
    with test_tabs {
  play(() => {
    (main, cy) = (asked(hire("ann", 12), "Payday?"), hire("cy", 5))
    duplicate = cy.send(Server.threads.ask(unnamed("Wages?")))
    _ = replied(cy, duplicate, "Still waiting.")
    merge_into(duplicate, main)

    di = hire("di", 5)
    (front, line) = (di.open_tab("/"), "Questions with hidden names are listed here")
    expect front.texts(css("#around .title")) == ["Payday?"]
      and front.has_text(css("#around"), line)
    expect not di.post_call(Server.threads.page(main)).body.contains(`"cy"`)
    sent = di.post_call(Server.threads.page(duplicate)).body
    expect sent.contains("Still waiting.")
      and not sent.contains(`"cy"`)
      and not sent.contains("2027-")

    own = cy.open_tab("/questions/{duplicate}")
    expect own.has_text(css("#merged"), "Your name stays hidden here")
    own.click("Show my name")
    expect becomes_true(15s, () => front.texts(css("#alongside .title")) == ["Payday?"])
    expect front.count(css("#around .title")) == 0 and not front.has_text(css("main"), line)
  })
}

test "a merge changes no reply's name, since one that vanished would say who hid theirs" {
  play(() => {
    (ann, cy, di) = (hire("ann", 12), hire("cy", 5), hire("di", 5))
    main = ann.send(Server.threads.ask(unnamed("Payday?")))
    duplicate = cy.send(Server.threads.ask(unnamed("Wages?")))
    for id in [main, duplicate] {
      for (author, text) in [(ann, "The 25th?"), (cy, "Yes.")] { pin(replied(author, id, text)) }
    }

    merge_into(duplicate, main)
    page = di.send(Server.threads.page(duplicate))
    answers = page.main?.answers else panic("it's a duplicate")
    expect page.replies.map(it => it.author?.name else "") == ["ann", ""]
    expect answers.map(it => it.author?.name else "") == ["", "cy"]
    expect answers.all(it => it.written_at is none)
  })
}

// ## Merging from a thread's page

test "staff pick a suggestion or a search result, see both threads, and confirm" with test_tabs {
  play(() => {
    payday = discussed_payday()
    (_, old) = (asked(payday.cy, "Is my salary monthly?"), asked(payday.cy, "Old salary dates"))
    retire_thread(old)
    merge_into(asked(payday.cy, "Which date is the party?"), asked(payday.cy, "Any parties?"))
    address = "/questions/{payday.duplicate}"
    expect not payday.bo.open_tab(address).is_visible("Merge")

    tab = invited("olga", :staff).0.open_tab(address)
    tab.click("Merge")
    expect tab.texts(css("dialog .title")).sorted() == ["Any parties?", "Is my salary monthly?"]
    tab.click(css("dialog .title", text: "Any parties?"))
    expect tab.texts(css("dialog h3")) == ["First salary date?", "Any parties?"]
    tab.click("Back")

    tab.type("Search for the main thread", "payroll")
    expect tab.is_visible("0 other threads match.")
    tab.type("Search for the main thread", "y")
    expect tab.texts(css("dialog .title"))[0] == "When is payday?"
    expect tab.texts(css("dialog small"))[0] == "Day 12 · 1 reply · 2 marks · Has a pinned answer"
    tab.press("enter")
    expect tab.texts(css("dialog h3")) == ["First salary date?", "When is payday?"]
    expect main_id_of(payday.duplicate) is none
    tab.click("Merge threads")
    expect tab.count(css("dialog")) == 0 and tab.texts(css("#merged a")) == ["When is payday?"]
    expect tab.texts(css(".question button")) == ["Take down"]
    tab.click("Take down")
    expect tab.has_text(css("dialog"), "It's also separated")
  })
}

test "a search for the main thread lists ten at most, and says how many match" with test_tabs {
  play(() => {
    ann = hire("ann", 12)
    for number in 1..=12 { _ = asked(ann, "Laptop {number}") }
    tab = signed_in("admin").open_tab("/questions/{asked(hire("bo", 5), "Where is lunch?")}")
    tab.click("Merge")
    expect tab.is_visible("No question looks like this one. Try a search.")
    for (search, count, hint) in [
      ("laptop", 10, "These are the first 10 of 12. Add a word to narrow them down."),
      ("laptop 12", 1, "1 other thread matches."),
      ("lunch", 0, "0 other threads match."),
    ] {
      tab.type("Search for the main thread", search)
      expect tab.count(css("dialog .title")) == count and tab.is_visible(hint)
    }
  })
}

test "staff are told what retiring or merging a thread does to its duplicates" with test_tabs {
  play(() => {
    _ = asked(hire("ann", 12), "When is payday?")
    bos = asked(hire("bo", 5), "First salary date?")
    merge_into(asked(hire("cy", 4), "Wages?"), bos)
    tab = signed_in("admin").open_tab("/questions/{bos}")
    tab.click("Retire")
    expect tab.is_visible("Its duplicates are retired with it.")
    tab.click("Cancel")

    tab.click("Merge")
    tab.type("Search for the main thread", "payday")
    tab.click(css("dialog .title", text: "When is payday?"))
    expect tab.has_text(css("dialog"), "Its own duplicates go with it.")
  })
}

test "merging by a search brings no warning about unsaved text" with test_tabs {
  play(() => {
    id = Payday().duplicate
    tab = signed_in("admin").open_tab("/questions/{id}")
    tab.click("Merge")
    tab.type("Search for the main thread", "nunez")
    buttons = each(["Merge threads"].list(), ["Back", "Cancel"].list(), ["Cancel"].list())
    if buttons[0] != "Cancel" { tab.click(css("dialog .title", text: "When is payday?")) }
    for button in buttons {
      expect not is_warned(tab)
      tab.click(button)
    }

    wait(15s)
    expect not is_warned(tab) and (main_id_of(id) is not none) == (buttons[0] == "Merge threads")
  })
}

test "staff who are looking at two threads are told if either is reworded, or deleted"
    with test_tabs {
  play(() => {
    ann = hire("ann", 12)
    (first, second) = (asked(ann, "Payday in May?"), asked(ann, "When is payday?"))
    tab = signed_in("admin").open_tab("/questions/{first}")
    tab.click("Merge")
    tab.click(css("dialog .title"))
    revise(ann, each(first, second), it => { it.title = "Parking?" })
    wait(each(0s, 15s))
    tab.click("Merge threads")
    expect main_id_of(first) is none and tab.texts(css("dialog h3")).has("Parking?")

    // They've been told, so a second press is their decision.
    is_deleted = each(false, true)
    if is_deleted { ann.send(Server.threads.delete(seen_question(ann, second))) }
    wait(15s)
    tab.click("Merge threads")
    expect (main_id_of(first) is none) == is_deleted
    expect tab.has_text(css("main"), "That question has been deleted.") == is_deleted
  })
}
