import calls { Edit }
import tasks
import test_tabs { css, in_row }
import server/scenarios { becomes_true, kill, start, wait }
import ./browse { Filter, Status }
import ./helpers { asked, charted, discuss_door_codes, hire, invited, listed, mark, pin, question, replied, restoring, retire_thread, revise, rewording, seen_answer, seen_question, signed_in, summary_for, take_thread_down }
import ./journal
import ./main { play }
import ./marks
import ./replies
import ./similar
import ./state { Question }
import ./threads

with scenarios

test "staff pin an answer, which then comes first, and can unpin it" with test_tabs {
  play(() => {
    (ann, bo) = (hire("ann", 12), hire("bo", 40))
    id = asked(ann, "When is payday?")
    _ = (replied(ann, id, "Anyone?"), replied(bo, id, "The 25th."))
    (tab, office) =
      (ann.open_tab("/questions/{id}"), invited("olga", :staff).0.open_tab("/questions/{id}"))
    expect tab.count(css("button", text: "Pin")) == 0
    office.click(in_row("The 25th.", "Pin"))
    expect becomes_true(15s, () => tab.texts(css(".pinned .prose")) == ["The 25th."])
    expect tab.texts(css(".reply .prose")) == ["The 25th.", "Anyone?"]
    office.click("Unpin")
    expect office.texts(css(".reply .prose")) == ["Anyone?", "The 25th."]
    expect office.count(css(".pinned")) == 0
  })
}

test "an asker can't put another question above a pinned answer, but can still hide their name" {
  play(() => {
    ann = hire("ann", 12)
    (id, first) = (asked(ann, "Can I bring a bike?"), question("Can I bring a bike?"))
    pin(
      replied(
        if each(true, false) { copy ann } else { signed_in("admin") },
        id,
        "Yes, that's fine.",
      )
    )
    for other in [question("Can I skip training?"), Question { ..first, details: "A motorbike." }] {
      expect ann.send(Server.threads.update(id, Edit.of(first, other))) fails e
        and e.message.contains("pinned answer")
        and e.message.contains("add a reply instead")
    }

    hidden = Question { ..first, hides_name: true, topic: :office }
    expect ann.send(Server.threads.update(id, Edit.of(first, hidden))) == hidden
  })
}

test "an answer isn't pinned if its question has changed since staff read it" with test_tabs {
  play(() => {
    (ann, admin) = (hire("ann", 12), signed_in("admin"))
    id = asked(ann, "Can I bring a bike?")
    as_read = seen_answer(admin, replied(ann, id, "Yes, that's fine."))
    office = admin.open_tab("/questions/{id}")
    swap = Edit.of(question("Can I bring a bike?"), question("Can I skip training?"))
    _ = ann.send(Server.threads.update(id, swap))
    expect admin.send(Server.curation.set_pinned(as_read, true)) fails e
      and e.code == "changed_elsewhere"
    office.click("Pin")
    expect summary_for(ann, id).pinned_answer is none

    // They've been told, so a second press is their decision.
    office.click("Pin")
    expect summary_for(ann, id).pinned_answer == "Yes, that's fine."
  })
}

test "staff retire a thread with a reason, and can restore it" with test_tabs {
  play(() => {
    address = "/questions/{asked(hire("ann", 12), "Where do I park?")}"
    office = invited("olga", :staff).0.open_tab(address)
    office.click("Retire")
    office.type("Why is it out of date?", "We've moved.")
    office.click("Retire thread")

    tab = hire("bo", 3).open_tab(address)
    expect tab.has_text(css(".alert"), "Retired on Mar 1, 2027") and tab.is_visible("We've moved.")
    expect tab.count(css("main :is(button, textarea)")) == 0
    office.click("Restore")
    expect becomes_true(15s, () => tab.is_visible("Post reply"))
  })
}

test "a retired thread takes no new replies or marks, but a mark can be taken back" {
  play(() => {
    (id, bo, cy) = (asked(hire("ann", 12), "Where do I park?"), hire("bo", 3), hire("cy", 4))
    mark(bo, id)
    retire_thread(id)
    expect cy.send(Server.replies.add(id, "Out back.")) fails e and e.message.contains("retired")
    expect cy.send(Server.marks.set(id, true)) fails e and e.message.contains("retired")
    expect summary_for(cy, id).mark_count == 1
    bo.send(Server.marks.set(id, false))
    expect summary_for(cy, id).mark_count == 0
  })
}

test "nobody edits a reply on a retired thread until it's restored, but one can be deleted"
    with test_tabs {
  play(() => {
    (id, bo, admin) =
      (asked(hire("ann", 12), "When is payday?"), hire("bo", 14), signed_in("admin"))
    (bos, staffs) = (replied(bo, id, "The 25th."), replied(admin, id, "Yes."))
    retire_thread(id)
    expect bo.send(rewording(bos)) fails e and e.message == "This thread has been retired."
    expect admin.send(rewording(staffs)) fails e and e.message == "This thread has been retired."
    expect bo.open_tab("/questions/{id}").texts(css(".reply button")) == ["Delete"]

    bo.send(Server.replies.delete(Seen.of(bos)))
    admin.send(restoring(id))
    _ = admin.send(rewording(staffs))
    expect bo.send(Server.threads.page(id)).replies.map(it => it.text[..]) == ["Never."]
  })
}

test "an asker can hide or show their name on a retired thread, and change nothing else"
    with test_tabs {
  play(() => {
    (ann, bo, cy) = (hire("ann", 12), hire("bo", 14), hire("cy", 12))
    id = asked(ann, "When is payday?")
    _ = (replied(bo, id, "The 25th."), replied(signed_in("admin"), id, "Yes."))
    retire_thread(id)
    expect revise(ann, id, it => { it.topic = :pay }) fails e and e.message.contains("retired")
    expect revise(bo, id, it => { it.hides_name = true }) fails e and e.kind is :forbidden
    revise(ann, id, it => { it.hides_name = true })

    other = cy.open_tab("/questions/{id}")
    expect other.is_visible("Asked by a fellow hire") and not other.has_text(css("main"), "ann")
    expect other.count(css(".reply time")) == 0 and not other.has_text(css("main"), "2027")

    own = ann.open_tab("/questions/{id}")
    expect own.texts(css(".question button")) == ["Show my name"]
    own.click("Show my name")
    expect becomes_true(15s, () => other.is_visible("Asked by ann on Mar 1, 2027"))
    own.click("Hide my name")
    expect summary_for(cy, id).signature is none
  })
}

test "someone who was typing when a thread was retired is told, and keeps their words"
    with test_tabs {
  play(() => {
    id = asked(hire("ann", 12), "Where do I park?")
    tab = hire("bo", 3).open_tab("/questions/{id}")
    tab.type("Your reply", "Out back.")
    retire_thread(id)
    expect becomes_true(15s, () => tab.is_visible("We've moved."))
    tab.click("Post reply")
    expect tab.is_visible("This thread has been retired.")
      and tab.value("Your reply") == "Out back."
  })
}

test "only staff and its asker can find a thread that's taken down, and it's charted as retired" {
  play(() => {
    (ann, bo, cy, admin) = (hire("ann", 12), hire("bo", 14), hire("cy", 12), signed_in("admin"))
    id = discuss_door_codes(ann, bo)
    expect cy.send(Server.similar.to("door code")).size == 1
    if each(false, true) { retire_thread(id) }
    take_thread_down(id)

    for other in [bo, cy] {
      for search in ["", "4417", "9902"] {
        expect Status.all.all(status => listed(other, Filter { search, status }).is_empty())
      }

      expect other.send(Server.similar.to("door code")).is_empty()
      expect other.send(Server.journal.mine()).marked.is_empty()
      expect other.send(Server.threads.page(id)) fails e
        and e.kind is :not_found
        and e.message == "That question has been deleted."
    }

    for reader in [copy ann, admin] {
      expect listed(reader, Filter { search: "4417", status: :retired })
        == ["Is my door code 4417?"]
      expect listed(reader, Filter { search: "4417" }).is_empty()
      expect summary_for(reader, id).retirement is some(it)
        and it.is_taken_down
        and it.reason == "It has door codes in it."
    }

    expect ann.send(Server.journal.mine()).asked.size == 1
    expect charted() == [(12, 1, 0), (14, 0, 1)] and charted(skips_retired: true) == []
  })
}

test "staff take a thread down from its page, and it leaves other hires' open screens"
    with test_tabs {
  play(() => {
    (ann, bo) = (hire("ann", 12), hire("bo", 14))
    id = discuss_door_codes(ann, bo)
    if each(false, true) { retire_thread(id) }
    (reading, yours) = (bo.open_tab("/questions/{id}"), bo.open_tab("/yours"))
    expect not reading.is_visible("Take down") and yours.count(css("#marked .title")) == 1

    office = invited("olga", :staff).0.open_tab("/questions/{id}")
    office.click("Take down")
    office.type("Why should it come down?", "It has door codes in it.")
    office.click("Take down thread")
    expect becomes_true(15s, () => reading.is_visible("That question has been deleted."))
    expect not reading.screen().contains("4417") and not reading.screen().contains("9902")
    expect becomes_true(15s, () => yours.count(css(".empty")) == 2)

    own = ann.open_tab("/yours")
    expect own.is_visible("Taken down") and not own.is_visible("Retired")
    own.click("Is my door code 4417?")
    for tab in [copy own, copy office] {
      expect tab.has_text(css(".alert"), "Taken down on Mar 1, 2027")
        and tab.is_visible("It has door codes in it.")
    }

    expect own.texts(css("main button")) == ["Hide my name"] and not office.is_visible("Take down")
    office.click("Restore")
    reading.reload()
    expect reading.is_visible("Mine is 9902.") and reading.count(css(".alert")) == 0
  })
}

test "a thread stays down until staff restore it, with its replies, pins and marks" {
  play(() => {
    (ann, bo, cy, admin) = (hire("ann", 12), hire("bo", 14), hire("cy", 12), signed_in("admin"))
    id = discuss_door_codes(ann, bo)
    pin(replied(admin, id, "Never post a code."))
    take_thread_down(id)
    kill()
    start([])
    expect take_thread_down(id) fails e and e.message.contains("already been taken down")
    expect retire_thread(id) fails e and e.kind is :forbidden
    for asking in [ann, copy bo] {
      expect asking.send(restoring(id)) fails e and e.kind is :forbidden
    }

    expect bo.send(Server.threads.page(id)) fails e and e.kind is :not_found

    wait(48h)
    admin.send(restoring(id))
    page = cy.send(Server.threads.page(id))
    expect page.summary.retirement is none and page.summary.mark_count == 1
    expect page.replies.map(it => (it.text[..], it.is_pinned))
      == [("Never post a code.", true), ("Mine is 9902.", false)]
    expect bo.send(Server.journal.mine()).marked.map(it => it.my_mark_day) == [some(14)]
    expect charted(skips_retired: true) == [(12, 1, 0), (14, 0, 1)]
    expect bo.send(Server.curation.take_down(seen_question(bo, id), "Oops.")) fails e
      and e.kind is :forbidden
  })
}

test "a thread that's just been taken down isn't restored by staff who saw it as retired"
    with test_tabs {
  play(() => {
    (bo, olga) = (hire("bo", 14), invited("olga", :staff).0)
    id = discuss_door_codes(hire("ann", 12), bo)
    retire_thread(id)
    (late, office) = (restoring(id), olga.open_tab("/questions/{id}"))
    take_thread_down(id)
    expect olga.send(late) fails e and e.code == "changed_elsewhere"
    office.click("Restore")
    expect summary_for(bo, id) fails e and e.kind is :not_found

    // They've been told, so a second press is their decision.
    office.click("Restore")
    expect summary_for(bo, id).retirement is none
  })
}

test "a thread ends up down if it's restored, taken down and replied to at the same moment" {
  play(() => {
    (bo, olga, admin) = (hire("bo", 14), invited("olga", :staff).0, signed_in("admin"))
    id = discuss_door_codes(hire("ann", 12), bo)
    retire_thread(id)
    (late, seen) = (restoring(id), seen_question(admin, id))
    simulate(only: [], () => {
      answers = tasks.map_index(3, turn => match turn {
        0 => admin.post_call(Server.curation.take_down(seen, "It has door codes in it."))
        1 => olga.post_call(late)
        else => bo.post_call(Server.replies.add(id, "Or 9920."))
      })

      expect answers[0].status() < 300 and answers.all(answer => answer.status() < 500)
      expect summary_for(bo, id) fails e and e.kind is :not_found
      expect summary_for(admin, id).reply_count == 1 + Int(answers[2].status() < 300)
    })
  })
}

test "a hire can't pin, retire, take down or restore, even on their own thread" {
  play(() => {
    ann = hire("ann", 12)
    id = asked(ann, "When is payday?")
    pinning = Server.curation.set_pinned(seen_answer(ann, replied(ann, id, "Today!")), true)
    expect ann.send(pinning) fails e and e.kind is :forbidden
    expect ann.send(Server.curation.retire(seen_question(ann, id), "Old.")) fails e
      and e.kind is :forbidden
    expect ann.send(Server.curation.take_down(seen_question(ann, id), "Oops.")) fails e
      and e.kind is :forbidden
    retire_thread(id)
    expect ann.send(restoring(id)) fails e and e.kind is :forbidden
  })
}
