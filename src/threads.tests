import tasks
import test_tabs { css }
import server/scenarios { anonymous, becomes_true, wait }
import ../share/days { date }
import ./curation
import ./helpers {
  asked, hire, invited, joined, mark, question, replied, retire_thread, revise, seen_question,
  signed_in, summary_for, unnamed,
}
import ./main { play }
import ./marks
import ./replies
import ./time_zone

with scenarios

test "a hire asks a question, and it's filed under their day" with test_tabs {
  play(() => {
    tab = hire("ann", 12).open_tab("/")
    tab.click("Ask a question")
    expect tab.has_text(css("main"), "It will be filed under “Day 12”")
    tab.type("Your question", "When is payday?")
    tab.type("Details", "Is it the same in December?")
    tab.click("Pay and benefits")
    tab.click("Post question")
    expect tab.texts(css("h1")) == ["When is payday?"]
    expect tab.is_visible("Is it the same in December?") and tab.is_visible("Pay and benefits")
    expect tab.attribute(css(".leaf"), "aria-label") == "Day 12"
    expect tab.is_visible("Asked by you on Mar 1, 2027")
  })
}

test "a blank question is explained, and what was typed stays" with test_tabs {
  play(() => {
    tab = hire("ann", 12).open_tab("/ask")
    tab.type("Your question", "  ")
    tab.type("Details", "A long story")
    tab.click("Post question")
    expect tab.is_visible("Enter a question of up to 160 characters.")
    expect tab.value("Details") == "A long story"
  })
}

test "a question stays on its writer's day, whoever reads it and whenever" {
  play(() => {
    (ann, bo, cy) = (hire("ann", 12), hire("bo", 3), hire("cy", -9))
    (payday, parking) = (asked(ann, "When is payday?"), asked(cy, "Where do I park?"))
    wait(48h)
    expect summary_for(bo, payday).day == 12 and summary_for(bo, parking).day == 0
    expect summary_for(bo, asked(ann, "And in December?")).day == 14
  })
}

test "a question is dated by the company's calendar" {
  play(() => {
    ann = hire("ann", 12)

    // It's still Sunday there.
    _ = signed_in("admin").send(Server.time_zone.set(Edit.of("UTC", "Pacific/Honolulu")))
    expect summary_for(ann, asked(ann, "When is payday?")).day == 11
  })
}

test "someone with no start date can't ask, and a stranger can't read" {
  play(() => {
    (id, stranger) = (asked(hire("ann", 12), "When is payday?"), joined("mal"))
    asking = Server.threads.ask(question("Who am I?"))
    expect stranger.send(asking) fails e and e.kind is :forbidden
    expect signed_in("admin").send(asking) fails e and e.message.contains("need a start date")
    expect stranger.send(Server.threads.page(id)) fails e and e.kind is :forbidden
    expect anonymous().send(Server.threads.page(id)) fails e and e.kind is :signed_out
  })
}

test "a hire can ask 100 questions a day, and that holds up nobody else" {
  set_time_limit(2m)
  play(() => {
    ann = hire("ann", 12)
    for _ in 0..100 { _ = asked(ann, "Why?") }
    expect asked(ann, "Why?") fails e and e.message.contains("tomorrow")
    ann.send(Server.replies.add(asked(hire("bo", 3), "Where do I park?"), "Out back."))
    wait(24h)
    _ = asked(ann, "Why?")
  })
}

test "a question is posted once, whatever the network does" with test_tabs {
  play(() => {
    tab = hire("ann", 12).open_tab("/ask")
    tab.type("Your question", "When is payday?")
    tab.set_network(each(:lost_request(1), :lost_reply(1), :repeat(5s)))
    tab.click("Post question")
    wait(45s)
    expect tab.texts(css("h1")) == ["When is payday?"]
    expect scenarios.stored_rows().count(row => row.table == "threads") == 1
  })
}

test "an asker edits their question, which keeps its day, and then deletes it" with test_tabs {
  play(() => {
    ann = hire("ann", 12)
    id = asked(ann, "When is pyday?")
    wait(48h)
    tab = ann.open_tab("/questions/{id}")
    tab.click("Edit question")
    tab.type("Your question", "When is payday?")
    tab.click("Save")
    expect tab.texts(css("h1")) == ["When is payday?"] and tab.is_visible("Edited")
    expect summary_for(ann, id).day == 12

    tab.click("Delete question")
    tab.click(css("dialog button", text: "Delete"))
    expect tab.address() == "/"
    tab.visit("/questions/{id}")
    expect tab.is_visible("That question has been deleted.")
  })
}

test "a hire can't reword their question while someone else's reply or mark is under it" {
  play(() => {
    (ann, bo) = (hire("ann", 12), hire("bo", 14))
    id = asked(ann, "Can I bring a bike?")
    _ = replied(ann, id, "A folding one.")
    revise(ann, id, it => { it.title = "Can I bring a bicycle?" })

    mark(bo, id)
    expect revise(ann, id, it => { it.title = "Can I skip training?" }) fails e
      and e.message.contains("Someone else has replied to this or marked it")
      and e.message.contains("add a reply instead")
    expect revise(ann, id, it => { it.details = "A motorbike." }) fails e and e.kind is :forbidden
    revise(ann, id, it => { it.topic = :office })
    revise(ann, id, it => { it.hides_name = true })

    bo.send(Server.marks.set(id, false))
    revise(ann, id, it => { it.title = "Can I bring my bicycle?" })
    _ = replied(signed_in("admin"), id, "Yes, fine.")
    expect revise(ann, id, it => { it.title = "Can I skip training?" }) fails e
      and e.kind is :forbidden
    expect summary_for(bo, id).title == "Can I bring my bicycle?"
  })
}

test "an asker who was editing when a reply came is told why not, and keeps what they typed"
    with test_tabs {
  play(() => {
    (ann, bo) = (hire("ann", 12), hire("bo", 14))
    id = asked(ann, "Can I bring a bike?")
    tab = ann.open_tab("/questions/{id}")
    tab.click("Edit question")
    tab.type("Your question", "Can I skip training?")
    tab.click("Around the office")
    _ = replied(bo, id, "Yes, fine.")
    expect becomes_true(15s, () => tab.count(css(".reply")) == 1)
    tab.click("Save")
    expect bo.send(Server.threads.page(id)).question == question("Can I bring a bike?")
    expect tab.has_text(css("dialog"), "You can add a reply instead.")
    expect tab.value("Your question") == "Can I skip training?"
      and tab.is_checked("Around the office")
  })
}

test "a question that's reworded just as it's marked keeps the words that the marker then reads" {
  play(() => {
    (ann, bo) = (hire("ann", 12), hire("bo", 14))
    id = asked(ann, "Can I bring a bike?")
    swap = Edit.of(question("Can I bring a bike?"), question("Can I skip training?"))
    simulate(only: [], () => {
      titles = tasks.map_index(2, turn => {
        if turn == 0 {
          mark(bo, id)
        } else {
          expect ann.post_call(Server.threads.update(id, swap)).status() is 200 | 403
        }

        copy summary_for(bo, id).title
      })

      expect titles[0] == titles[1]
    })
  })
}

test "staff who ask a question can reword it after others have replied" {
  play(() => {
    olga = invited("olga", :staff, date("2026-01-05")).0
    id = asked(olga, "When is pyday?")
    _ = replied(hire("bo", 14), id, "The 25th.")
    revise(olga, id, it => { it.title = "When is payday?" })
  })
}

test "only its asker can change a question, and they can't delete it once it's marked" {
  play(() => {
    (ann, bo) = (hire("ann", 12), hire("bo", 3))
    id = asked(ann, "When is payday?")
    updating = Server.threads.update(id, Edit.of(question("When is payday?"), question("Why?")))
    deleting = Server.threads.delete(seen_question(ann, id))
    for other in [copy bo, signed_in("admin")] {
      expect other.send(updating) fails e and e.message == "That isn't your question."
      expect other.send(deleting) fails e and e.message == "That isn't your question."
    }

    mark(bo, id)
    expect ann.send(deleting) fails e and e.message.contains("has replies or marks")
  })
}

test "a hidden name is shown to its owner and to staff, but not to other hires" with test_tabs {
  play(() => {
    (tab, bo) = (hire("ann", 12).open_tab("/ask"), hire("bo", 12))
    tab.type("Your question", "Is it normal to feel lost?")
    tab.click(css("[type=checkbox]"))
    tab.click("Post question")
    tab.type("Your reply", "Still lost.")
    tab.click("Post reply")
    expect tab.is_visible("Asked by you on Mar 1, 2027")
      and tab.is_visible("Name hidden from hires")
    expect signed_in("admin").open_tab(tab.address()).is_visible("Asked by ann on Mar 1, 2027")

    other = bo.open_tab(tab.address())
    other.type("Your reply", "Me too.")
    other.click("Post reply")
    expect other.is_visible("Asked by a fellow hire")
    expect other.texts(css(".reply strong")) == ["The asker", "bo"]
    expect other.count(css(".reply .standing")) == 0
  })
}

// Any of these dates would be close to the question's, and with its day gives a start date. A
// reply's day is a date too, since its writer's start date is no secret.
test "nothing on a thread with a hidden name tells another hire its date" with test_tabs {
  play(() => {
    (ann, bo, cy) = (hire("ann", 12), hire("bo", 40), hire("cy", 3))
    id = ann.send(Server.threads.ask(unnamed("Is it normal to feel lost?")))
    ann.send(Server.replies.add(id, "I mean in meetings."))
    bo.send(Server.replies.add(id, "It is."))
    retire_thread(id)

    own = ann.open_tab("/questions/{id}")
    expect own.count(css(".reply time")) == 2 and own.has_text(css(".alert"), "on Mar 1, 2027")
    expect own.texts(css(".reply .standing")) == ["Day 12", "Day 40"]

    other = cy.open_tab("/questions/{id}")
    expect other.texts(css(".reply strong")) == ["The asker", "bo"]
    expect other.count(css(".reply :is(time, .standing)")) == 0
    expect other.texts(css(".alert strong")) == ["Retired, so don't rely on it"]
  })
}

test "a question isn't deleted or retired from a screen that's behind" {
  play(() => {
    ann = hire("ann", 12)
    id = asked(ann, "When is payday?")
    as_it_was = seen_question(ann, id)
    _ = ann.send(Server.threads.update(id, Edit.of(question("When is payday?"), question("Why?"))))
    expect ann.send(Server.threads.delete(as_it_was)) fails e and e.code == "changed_elsewhere"
    expect signed_in("admin").send(Server.curation.retire(as_it_was, "Old.")) fails e
      and e.code == "changed_elsewhere"

    deleting = Server.threads.delete(seen_question(ann, id))
    hire("bo", 3).send(Server.replies.add(id, "Because."))
    expect ann.send(deleting) fails e and e.message.contains("has replies or marks")
  })
}
