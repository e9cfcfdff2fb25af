import test_tabs { css }
import server/scenarios { becomes_true, wait }
import ../share/days { date }
import ./helpers { asked, hire, invited, joined, pin, replied, rewording, signed_in }
import ./main { play }
import ./people
import ./threads

with scenarios

test "replies are listed oldest first, each with its writer's stage" with test_tabs {
  play(() => {
    (ann, bo, (olga, _)) = (hire("ann", 12), hire("bo", 40), invited("olga", :staff))
    id = asked(ann, "When is payday?")
    bo.send(Server.replies.add(asked(bo, "Where do I park?"), "That's another thread."))
    var tab = ann.open_tab("/questions/{id}")
    expect tab.is_visible("No replies")

    bo.send(Server.replies.add(id, "The 25th, I think."))
    olga.send(Server.replies.add(id, "It's the 25th."))
    expect becomes_true(15s, () => tab.is_visible("2 replies"))
    tab.close()
    wait(24h)
    tab = ann.open_tab("/questions/{id}")
    tab.type("Your reply", "Thanks!")
    tab.click("Post reply")
    expect tab.value("Your reply") == ""
    expect tab.texts(css(".reply .prose")) == ["The 25th, I think.", "It's the 25th.", "Thanks!"]
    expect tab.texts(css(".reply strong")) == ["bo", "olga", "ann"]
    expect tab.texts(css(".reply .standing")) == ["Day 40", "Orientation staff", "Day 13"]
  })
}

test "a stranger can't reply, and nobody can reply to a thread that isn't there" {
  play(() => {
    ann = hire("ann", 12)
    replying = Server.replies.add(asked(ann, "When is payday?"), "Never.")
    expect joined("mal").send(replying) fails e and e.kind is :forbidden
    expect ann.send(Server.replies.add("nothing", "Hello?")) fails e and e.kind is :not_found
  })
}

test "a hire can post 100 replies a day, and that holds up nobody else" {
  set_time_limit(2m)
  play(() => {
    (ann, bo, admin) = (hire("ann", 12), hire("bo", 3), signed_in("admin"))
    (payday, parking) = (asked(ann, "When is payday?"), asked(ann, "Where do I park?"))
    for _ in 0..100 { bo.send(Server.replies.add(payday, "Me again.")) }
    for id in [payday, parking] {
      expect bo.send(Server.replies.add(id, "Me again.")) fails e and e.message.contains("tomorrow")
    }

    _ = (asked(bo, "Why can't I reply?"), replied(ann, payday, "Please stop."))
    for _ in 0..101 {
      admin.send(Server.replies.add(parking, "Staff have no limit."))
    }

    wait(24h)
    bo.send(Server.replies.add(payday, "Sorry."))
  })
}

test "an author edits their reply, and then deletes it" with test_tabs {
  play(() => {
    (id, bo) = (asked(hire("ann", 12), "When is payday?"), hire("bo", 40))
    _ = replied(bo, id, "The 52th.")
    tab = bo.open_tab("/questions/{id}")
    tab.click("Edit")
    tab.type("Edit your reply", "The 25th.")
    tab.click("Save")
    expect tab.texts(css(".reply .prose")) == ["The 25th."] and tab.is_visible("Edited")
    tab.click("Delete")
    tab.click(css("dialog button", text: "Delete"))
    expect tab.is_visible("No replies")
  })
}

test "nobody rewords another's reply, and only staff can delete one" {
  play(() => {
    (ann, admin) = (hire("ann", 12), signed_in("admin"))
    reply = replied(hire("bo", 40), asked(ann, "When is payday?"), "The 25th.")
    expect ann.send(rewording(reply)) fails e and e.message == "That isn't your reply."
    expect admin.send(rewording(reply)) fails e and e.message == "That isn't your reply."
    expect ann.send(Server.replies.delete(Seen.of(reply))) fails e and e.kind is :forbidden
    admin.send(Server.replies.delete(Seen.of(reply)))
    expect ann.send(Server.threads.page(reply.thread_id)).replies.is_empty()
  })
}

test "a hire can't slip other words under a pin, before it or after" {
  play(() => {
    (id, bo) = (asked(hire("ann", 12), "When is payday?"), hire("bo", 40))
    (first, second) = (replied(bo, id, "The 25th."), replied(bo, id, "Ask payroll."))
    _ = bo.send(rewording(first))
    expect pin(first) fails e and e.code == "changed_elsewhere"
    pin(second)
    expect bo.send(rewording(second)) fails e and e.message.contains("is pinned")
    expect bo.send(Server.replies.delete(Seen.of(second))) fails e
      and e.message.contains("is pinned")
  })
}

test "someone who has left the staff can't put new words under its badge" with test_tabs {
  play(() => {
    (olga, olga_id) = invited("olga", :staff, date("2026-01-05"))
    reply = replied(olga, asked(hire("ann", 12), "When is payday?"), "The 25th.")
    signed_in("admin").send(Server.people.set_role(olga_id, :member))
    expect olga.send(rewording(reply)) fails e and e.message.contains("as orientation staff")

    tab = olga.open_tab("/questions/{reply.thread_id}")
    expect tab.texts(css(".reply .standing")) == ["Orientation staff"]
    expect tab.texts(css(".reply button")) == ["Delete"]
    olga.send(Server.replies.delete(Seen.of(reply)))
  })
}
