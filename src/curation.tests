import calls { Edit }
import test_tabs { css, in_row }
import server/scenarios { becomes_true }
import ./helpers {
  asked, hire, invited, mark, pin, question, replied, restoring, retire_thread, revise, rewording,
  seen_answer, seen_question, signed_in, summary_for,
}
import ./main { play }
import ./marks
import ./replies
import ./state { Question }
import ./threads

with scenarios

test "staff pin an answer, which then comes first, and can unpin it" with test_tabs {
  play(() => {
    (ann, bo) = (hire("ann", 12), hire("bo", 40))
    id = asked(ann, "When is payday?")
    _ = (replied(ann, id, "Anyone?"), replied(bo, id, "The 25th."))
    (tab, office) =
      (ann.open_tab("/questions/{id}"), invited("olga", :staff).0.open_tab("/questions/{id}"))
    expect tab.count(css("button", text: "Pin")) == 0
    office.click(in_row("The 25th.", "Pin"))
    expect becomes_true(15s, () => tab.texts(css(".pinned .prose")) == ["The 25th."])
    expect tab.texts(css(".reply .prose")) == ["The 25th.", "Anyone?"]
    office.click("Unpin")
    expect office.texts(css(".reply .prose")) == ["Anyone?", "The 25th."]
    expect office.count(css(".pinned")) == 0
  })
}

test "an asker can't put another question above a pinned answer, but can still hide their name" {
  play(() => {
    ann = hire("ann", 12)
    (id, first) = (asked(ann, "Can I bring a bike?"), question("Can I bring a bike?"))
    pin(
      replied(
        if each(true, false) { copy ann } else { signed_in("admin") },
        id,
        "Yes, that's fine.",
      )
    )
    for other in [question("Can I skip training?"), Question { ..first, details: "A motorbike." }] {
      expect ann.send(Server.threads.update(id, Edit.of(first, other))) fails e
        and e.message.contains("pinned answer")
        and e.message.contains("add a reply instead")
    }

    hidden = Question { ..first, hides_name: true, topic: :office }
    expect ann.send(Server.threads.update(id, Edit.of(first, hidden))) == hidden
  })
}

test "an answer isn't pinned if its question has changed since staff read it" with test_tabs {
  play(() => {
    (ann, admin) = (hire("ann", 12), signed_in("admin"))
    id = asked(ann, "Can I bring a bike?")
    as_read = seen_answer(admin, replied(ann, id, "Yes, that's fine."))
    office = admin.open_tab("/questions/{id}")
    swap = Edit.of(question("Can I bring a bike?"), question("Can I skip training?"))
    _ = ann.send(Server.threads.update(id, swap))
    expect admin.send(Server.curation.set_pinned(as_read, true)) fails e
      and e.code == "changed_elsewhere"
    office.click("Pin")
    expect summary_for(ann, id).pinned_answer is none

    // They've been told, so a second press is their decision.
    office.click("Pin")
    expect summary_for(ann, id).pinned_answer == "Yes, that's fine."
  })
}

test "staff retire a thread with a reason, and can restore it" with test_tabs {
  play(() => {
    address = "/questions/{asked(hire("ann", 12), "Where do I park?")}"
    office = invited("olga", :staff).0.open_tab(address)
    office.click("Retire")
    office.type("Why is it out of date?", "We've moved.")
    office.click("Retire thread")

    tab = hire("bo", 3).open_tab(address)
    expect tab.has_text(css(".alert"), "Retired on Mar 1, 2027") and tab.is_visible("We've moved.")
    expect tab.count(css("main :is(button, textarea)")) == 0
    office.click("Restore")
    expect becomes_true(15s, () => tab.is_visible("Post reply"))
  })
}

test "a retired thread takes no new replies or marks, but a mark can be taken back" {
  play(() => {
    (id, bo, cy) = (asked(hire("ann", 12), "Where do I park?"), hire("bo", 3), hire("cy", 4))
    mark(bo, id)
    retire_thread(id)
    expect cy.send(Server.replies.add(id, "Out back.")) fails e and e.message.contains("retired")
    expect cy.send(Server.marks.set(id, true)) fails e and e.message.contains("retired")
    expect summary_for(cy, id).mark_count == 1
    bo.send(Server.marks.set(id, false))
    expect summary_for(cy, id).mark_count == 0
  })
}

test "nobody edits a reply on a retired thread until it's restored, but one can be deleted"
    with test_tabs {
  play(() => {
    (id, bo, admin) =
      (asked(hire("ann", 12), "When is payday?"), hire("bo", 14), signed_in("admin"))
    (bos, staffs) = (replied(bo, id, "The 25th."), replied(admin, id, "Yes."))
    retire_thread(id)
    expect bo.send(rewording(bos)) fails e and e.message == "This thread has been retired."
    expect admin.send(rewording(staffs)) fails e and e.message == "This thread has been retired."
    expect bo.open_tab("/questions/{id}").texts(css(".reply button")) == ["Delete"]

    bo.send(Server.replies.delete(Seen.of(bos)))
    admin.send(restoring(id))
    _ = admin.send(rewording(staffs))
    expect bo.send(Server.threads.page(id)).replies.map(it => it.text[..]) == ["Never."]
  })
}

test "an asker can hide or show their name on a retired thread, and change nothing else"
    with test_tabs {
  play(() => {
    (ann, bo, cy) = (hire("ann", 12), hire("bo", 14), hire("cy", 12))
    id = asked(ann, "When is payday?")
    _ = (replied(bo, id, "The 25th."), replied(signed_in("admin"), id, "Yes."))
    retire_thread(id)
    expect revise(ann, id, it => { it.topic = :pay }) fails e and e.message.contains("retired")
    expect revise(bo, id, it => { it.hides_name = true }) fails e and e.kind is :forbidden
    revise(ann, id, it => { it.hides_name = true })

    other = cy.open_tab("/questions/{id}")
    expect other.is_visible("Asked by a fellow hire") and not other.has_text(css("main"), "ann")
    expect other.count(css(".reply time")) == 0 and not other.has_text(css("main"), "2027")

    own = ann.open_tab("/questions/{id}")
    expect own.texts(css(".question button")) == ["Show my name"]
    own.click("Show my name")
    expect becomes_true(15s, () => other.is_visible("Asked by ann on Mar 1, 2027"))
    own.click("Hide my name")
    expect summary_for(cy, id).signature is none
  })
}

test "someone who was typing when a thread was retired is told, and keeps their words"
    with test_tabs {
  play(() => {
    id = asked(hire("ann", 12), "Where do I park?")
    tab = hire("bo", 3).open_tab("/questions/{id}")
    tab.type("Your reply", "Out back.")
    retire_thread(id)
    expect becomes_true(15s, () => tab.is_visible("We've moved."))
    tab.click("Post reply")
    expect tab.is_visible("This thread has been retired.")
      and tab.value("Your reply") == "Out back."
  })
}

test "a hire can't pin, retire, take down or restore, even on their own thread" {
  play(() => {
    ann = hire("ann", 12)
    id = asked(ann, "When is payday?")
    pinning = Server.curation.set_pinned(seen_answer(ann, replied(ann, id, "Today!")), true)
    expect ann.send(pinning) fails e and e.kind is :forbidden
    expect ann.send(Server.curation.retire(seen_question(ann, id), "Old.")) fails e
      and e.kind is :forbidden
    expect ann.send(Server.curation.take_down(seen_question(ann, id), "Oops.")) fails e
      and e.kind is :forbidden
    retire_thread(id)
    expect ann.send(restoring(id)) fails e and e.kind is :forbidden
  })
}
