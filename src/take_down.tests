// Taking a thread down, and what that does to the threads that it was merged with.
import tasks
import test_tabs { css }
import server/scenarios { TestClient, becomes_true, kill, start, wait }
import ./browse { Filter, Status }
import ./curation
import ./helpers {
  asked, charted, discuss_door_codes, hire, invited, listed, main_id_of, merge_into, pin, replied,
  restoring, retire_thread, revise, seen_question, signed_in, summary_for, take_thread_down,
  unnamed,
}
import ./journal
import ./main { play }
import ./payday_story { Payday, merged_payday }
import ./replies
import ./similar
import ./threads

with scenarios

test "only staff and its asker can find a thread that's taken down, and it's charted as retired" {
  play(() => {
    (ann, bo, cy, admin) = (hire("ann", 12), hire("bo", 14), hire("cy", 12), signed_in("admin"))
    id = discuss_door_codes(ann, bo)
    expect cy.send(Server.similar.to("door code")).size == 1
    if each(false, true) { retire_thread(id) }
    take_thread_down(id)

    for other in [bo, cy] {
      for search in ["", "4417", "9902"] {
        expect Status.all.all(status => listed(other, Filter { search, status }).is_empty())
      }

      expect other.send(Server.similar.to("door code")).is_empty()
      expect other.send(Server.journal.mine()).marked.is_empty()
      expect other.send(Server.threads.page(id)) fails e
        and e.kind is :not_found
        and e.message == "That question has been deleted."
    }

    for reader in [copy ann, admin] {
      expect listed(reader, Filter { search: "4417", status: :retired })
        == ["Is my door code 4417?"]
      expect listed(reader, Filter { search: "4417" }).is_empty()
      expect summary_for(reader, id).retirement is some(it)
        and it.is_taken_down
        and it.reason == "It has door codes in it."
    }

    expect ann.send(Server.journal.mine()).asked.size == 1
    expect charted() == [(12, 1, 0), (14, 0, 1)] and charted(skips_retired: true) == []
  })
}

test "staff take a thread down from its page, and it leaves other hires' open screens"
    with test_tabs {
  play(() => {
    (ann, bo) = (hire("ann", 12), hire("bo", 14))
    id = discuss_door_codes(ann, bo)
    if each(false, true) { retire_thread(id) }
    (reading, yours) = (bo.open_tab("/questions/{id}"), bo.open_tab("/yours"))
    expect not reading.is_visible("Take down") and yours.count(css("#marked .title")) == 1

    office = invited("olga", :staff).0.open_tab("/questions/{id}")
    office.click("Take down")
    office.type("Why should it come down?", "It has door codes in it.")
    office.click("Take down thread")
    expect becomes_true(15s, () => reading.is_visible("That question has been deleted."))
    expect not reading.screen().contains("4417") and not reading.screen().contains("9902")
    expect becomes_true(15s, () => yours.count(css(".empty")) == 2)

    own = ann.open_tab("/yours")
    expect own.is_visible("Taken down") and not own.is_visible("Retired")
    own.click("Is my door code 4417?")
    for tab in [copy own, copy office] {
      expect tab.has_text(css(".alert"), "Taken down on Mar 1, 2027")
        and tab.is_visible("It has door codes in it.")
    }

    expect own.texts(css("main button")) == ["Hide my name"] and not office.is_visible("Take down")
    office.click("Restore")
    reading.reload()
    expect reading.is_visible("Mine is 9902.") and reading.count(css(".alert")) == 0
  })
}

test "a thread stays down until staff restore it, with its replies, pins and marks" {
  play(() => {
    (ann, bo, cy, admin) = (hire("ann", 12), hire("bo", 14), hire("cy", 12), signed_in("admin"))
    id = discuss_door_codes(ann, bo)
    pin(replied(admin, id, "Never post a code."))
    take_thread_down(id)
    kill()
    start([])
    expect take_thread_down(id) fails e and e.message.contains("already been taken down")
    expect retire_thread(id) fails e and e.kind is :forbidden
    for asking in [ann, copy bo] {
      expect asking.send(restoring(id)) fails e and e.kind is :forbidden
    }

    expect bo.send(Server.threads.page(id)) fails e and e.kind is :not_found

    wait(48h)
    admin.send(restoring(id))
    page = cy.send(Server.threads.page(id))
    expect page.summary.retirement is none and page.summary.mark_count == 1
    expect page.replies.map(it => (it.text[..], it.is_pinned))
      == [("Never post a code.", true), ("Mine is 9902.", false)]
    expect bo.send(Server.journal.mine()).marked.map(it => it.my_mark_day) == [some(14)]
    expect charted(skips_retired: true) == [(12, 1, 0), (14, 0, 1)]
    expect bo.send(Server.curation.take_down(seen_question(bo, id), "Oops.")) fails e
      and e.kind is :forbidden
  })
}

test "a thread that's just been taken down isn't restored by staff who saw it as retired"
    with test_tabs {
  play(() => {
    (bo, olga) = (hire("bo", 14), invited("olga", :staff).0)
    id = discuss_door_codes(hire("ann", 12), bo)
    retire_thread(id)
    (late, office) = (restoring(id), olga.open_tab("/questions/{id}"))
    take_thread_down(id)
    expect olga.send(late) fails e and e.code == "changed_elsewhere"
    office.click("Restore")
    expect summary_for(bo, id) fails e and e.kind is :not_found

    // They've been told, so a second press is their decision.
    office.click("Restore")
    expect summary_for(bo, id).retirement is none
  })
}

test "a thread ends up down if it's restored, taken down and replied to at the same moment" {
  play(() => {
    (bo, olga, admin) = (hire("bo", 14), invited("olga", :staff).0, signed_in("admin"))
    id = discuss_door_codes(hire("ann", 12), bo)
    retire_thread(id)
    (late, seen) = (restoring(id), seen_question(admin, id))
    simulate(only: [], () => {
      answers = tasks.map_index(3, turn => match turn {
        0 => admin.post_call(Server.curation.take_down(seen, "It has door codes in it."))
        1 => olga.post_call(late)
        else => bo.post_call(Server.replies.add(id, "Or 9920."))
      })

      expect answers[0].status() < 300 and answers.all(answer => answer.status() < 500)
      expect summary_for(bo, id) fails e and e.kind is :not_found
      expect summary_for(admin, id).reply_count == 1 + Int(answers[2].status() < 300)
    })
  })
}

// ## Merged threads

test "taking a thread down separates it from the others" {
  play(() => {
    ann = hire("ann", 12)
    (main, first, second, third) =
      (asked(ann, "Payday?"), asked(ann, "Wages?"), asked(ann, "Pay?"), asked(ann, "Salary?"))
    for id in [first, second, third] { merge_into(id, main) }
    take_thread_down(first)
    expect main_id_of(first) is none and main_id_of(second) == main
    take_thread_down(main)
    for id in [second, third] {
      expect main_id_of(id) is none and summary_for(ann, id).retirement is none
    }
  })
}

// Bo's thread has a pinned answer, and is merged into Ann's.
fn merge_outdated_answer() -> Payday {
  payday = Payday()
  pin(replied(signed_in("admin"), payday.duplicate, "The 15th"))
  merge_into(payday.duplicate, payday.main)
  payday
}

fn answers_around(reader: TestClient) -> List<Text> {
  reader.open_tab("/").texts(css("#around :is(.title, .answer)"))
}

// What a thread's page says of its retirement, which is a heading and a reason.
fn notice(reader: TestClient, id: Str) -> List<Text> {
  reader.open_tab("/questions/{id}").texts(css(".alert :is(strong, p)"))
}

test "taking down a retired main thread leaves its duplicate retired, for the earlier reason"
    with test_tabs {
  play(() => {
    Payday { main, duplicate, .. } = merge_outdated_answer()
    (fay, admin) = (hire("fay", 2), signed_in("admin"))
    admin.send(Server.curation.retire(seen_question(admin, main), "Payday has moved"))
    wait(48h)
    admin.send(Server.curation.take_down(seen_question(admin, main), "Has bank details"))
    expect main_id_of(duplicate) is none and answers_around(fay).is_empty()

    tab = fay.open_tab("/questions?status=retired")
    expect tab.texts(css(".title")) == ["First salary date?"]
    tab.click("First salary date?")
    expect tab.texts(css(".alert :is(strong, p)"))
      == ["Retired on Mar 3, 2027, so don't rely on it", "Payday has moved"]
    expect not fay.post_call(Server.threads.page(duplicate)).body.contains("bank")

    admin.send(restoring(main))
    expect summary_for(fay, duplicate).retirement is not none and answers_around(fay).is_empty()
    admin.send(restoring(duplicate))
    expect answers_around(fay) == ["First salary date?", "The 15th"]
  })
}

test "a duplicate keeps the take-down's date until it's restored, and can be retired afresh"
    with test_tabs {
  play(() => {
    (anns, bos) = (asked(hire("ann", 12), "Payday?"), asked(hire("bo", 5), "Wages?"))
    (cy, admin) = (hire("cy", 4), signed_in("admin"))
    merge_into(bos, anns)
    admin.send(Server.curation.retire(seen_question(admin, anns), "Payday has moved"))
    take_thread_down(anns)
    wait(48h)
    admin.send(restoring(anns))
    expect notice(cy, bos) == ["Retired on Mar 1, 2027, so don't rely on it", "Payday has moved"]

    admin.send(restoring(bos))
    admin.send(Server.curation.retire(seen_question(admin, bos), "Ask payroll"))
    expect notice(cy, bos) == ["Retired on Mar 3, 2027, so don't rely on it", "Ask payroll"]
  })
}

test "taking down a current main thread leaves its duplicate current" with test_tabs {
  play(() => {
    Payday { main, duplicate, .. } = merge_outdated_answer()
    fay = hire("fay", 2)
    wait(48h)
    take_thread_down(main)
    expect main_id_of(duplicate) is none and summary_for(fay, duplicate).retirement is none
    expect answers_around(fay) == ["First salary date?", "The 15th"]
  })
}

test "the dialog says that duplicates stay retired just if they will, and each is restored alone"
    with test_tabs {
  play(() => {
    Payday { cy, main, duplicate, .. } = merge_outdated_answer()
    (other, admin) = (asked(cy, "Wages?"), signed_in("admin"))
    merge_into(other, main)
    (id, is_retired) = (each(main, duplicate), each(true, false))
    if is_retired { retire_thread(main) }
    tab = admin.open_tab("/questions/{id}")
    tab.click("Take down")
    line = "Its duplicates stay retired, and each has to be restored by itself. Hires will still read the earlier reason on them: “We've moved.”"
    expect tab.is_visible(line) == (is_retired and id == main)
    tab.type("Why should it come down?", "Has bank details")
    tab.click("Take down thread")

    if is_retired or id == duplicate { admin.send(restoring(duplicate)) }
    expect summary_for(admin, duplicate).retirement is none
    expect (summary_for(admin, other).retirement is not none) == is_retired
  })
}

test "after a take-down, no screen has a word of that thread beside the other" with test_tabs {
  play(() => {
    payday = merged_payday()
    is_main_down = each(true, false)
    if is_main_down { retire_thread(payday.main) }
    (down, kept, reader, words) = if is_main_down {
      (payday.main, payday.duplicate, payday.bo, ["payday", "25th"])
    } else {
      (payday.duplicate, payday.main, payday.cy, ["salary", "payroll"])
    }

    take_thread_down(down)
    summary = summary_for(reader, kept)
    expect (summary.retirement is not none) == is_main_down
    expect summary.mark_count == if is_main_down { 4 } else { 2 }
    for search in words {
      for status in Status.all { expect listed(reader, Filter { search, status }).is_empty() }
    }

    for address in ["/", "/questions", "/questions?status=retired", "/yours", "/questions/{kept}"] {
      screen = reader.open_tab(address).screen()
      expect words.all(word => not screen.contains(word))
      expect not screen.contains("Also asked") and not screen.contains("Merged")
    }
  })
}

// ## Hiding the date

fn is_dated(reader: TestClient, id: Str) -> Bool {
  summary_for(reader, id).retirement?.retired_on is not none
}

test "a duplicate's hidden name keeps the take-down's date off all that were retired with it" {
  play(() => {
    Payday { ann, bo, cy, di, main, duplicate: bos } = merge_outdated_answer()
    cys = asked(cy, "Wages?")
    merge_into(cys, main)
    retire_thread(main)

    // The main thread's own hidden name doesn't count, since other hires can't tell that it's
    // there.
    revise(ann, main, it => { it.hides_name = true })
    take_thread_down(main)
    expect is_dated(di, bos) and is_dated(di, cys) and is_dated(ann, main)

    revise(bo, bos, it => { it.hides_name = true })
    expect not is_dated(di, bos) and not is_dated(di, cys) and not is_dated(ann, main)
    for reader in [bo, signed_in("admin")] {
      expect is_dated(reader, bos) and is_dated(reader, cys)
    }

    signed_in("admin").send(restoring(bos))
    expect is_dated(di, cys) and is_dated(ann, main)
  })
}

test "the date shows once the duplicate with the hidden name is taken down too" with test_tabs {
  play(() => {
    (anns, cy, admin) = (asked(hire("ann", 12), "Payday?"), hire("cy", 4), signed_in("admin"))
    (bos, cys) = (hire("bo", 5).send(Server.threads.ask(unnamed("Pay?"))), asked(cy, "Wages?"))
    for id in [bos, cys] { merge_into(id, anns) }
    retire_thread(anns)
    take_thread_down(anns)
    dated = "Retired on Mar 1, 2027, so don't rely on it"
    expect notice(cy, cys)[0] == "Retired, so don't rely on it" and notice(admin, cys)[0] == dated

    take_thread_down(bos)
    expect notice(cy, cys)[0] == dated
  })
}
