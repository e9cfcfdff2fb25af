import tasks
import test_tabs { css }
import server/scenarios { TestClient, kill, start, wait }
import ./helpers {
  asked, charted, hire, joined, mark, merge_into, merging_call, separate_thread, signed_in,
  summary_for,
}
import ./journal
import ./main { play }
import ./payday_story { Payday, discussed_payday, merged_payday }
import ./people

with scenarios

test "a reader marks a thread on their own day, and can take it back" with test_tabs {
  play(() => {
    id = asked(hire("ann", 12), "When is payday?")
    mark(hire("cy", 30), id)
    tab = hire("bo", 3).open_tab("/questions/{id}")
    expect tab.texts(css(".mark .count")) == ["1"]
    tab.click("I wondered this too: When is payday?")
    expect tab.texts(css(".mark .count")) == ["2"]
    expect tab.is_visible("You marked this on your day 3.")
    tab.click("I wondered this too: When is payday?")
    expect tab.texts(css(".mark .count")) == ["1"]
    expect tab.attribute(css(".mark"), "aria-pressed") == "false"
  })
}

test "marking again counts once and keeps its day, but a mark that's made afresh has a new day" {
  play(() => {
    (id, bo) = (asked(hire("ann", 12), "When is payday?"), hire("bo", 3))
    mark(bo, id)
    wait(48h)
    mark(bo, id)
    expect summary_for(bo, id).mark_count == 1 and summary_for(bo, id).my_mark_day == 3
    bo.send(Server.marks.set(id, false))
    mark(bo, id)
    expect summary_for(bo, id).mark_count == 1 and summary_for(bo, id).my_mark_day == 5
  })
}

test "the asker, a stranger and staff with no start date can't mark" with test_tabs {
  play(() => {
    ann = hire("ann", 12)
    id = asked(ann, "When is payday?")
    marking = Server.marks.set(id, true)
    expect ann.open_tab("/questions/{id}").count(css("button.mark")) == 0
    expect ann.send(marking) fails e and e.message == "You asked this, so you're already counted."
    expect joined("mal").send(marking) fails e and e.kind is :forbidden
    expect signed_in("admin").send(marking) fails e and e.message.contains("need a start date")
    expect ann.send(Server.marks.set("nothing", true)) fails e and e.kind is :not_found
    expect summary_for(ann, id).mark_count == 0
  })
}

test "three people who each mark twice at the same moment count as three" {
  play(() => {
    id = asked(hire("ann", 12), "When is payday?")
    readers = ["bo", "cy", "di"].map(name => hire(name, 3))
    simulate(only: [], () => {
      replies = tasks.map_index(6, i => readers[i % 3].post_call(Server.marks.set(id, true)))
      expect replies.all(reply => reply.status() < 300)
      expect summary_for(readers[0], id).mark_count == 3
    })
  })
}

test "a mark shows at once, and goes back if it can't be saved" with test_tabs {
  play(() => {
    tab = hire("bo", 3).open_tab("/questions/{asked(hire("ann", 12), "When is payday?")}")
    tab.set_network(:offline)
    tab.click(css(".mark"))
    expect tab.texts(css(".mark .count")) == ["1"]
    wait(1m)
    expect tab.count(css(".mark .count")) == 0
      and tab.attribute(css(".mark"), "aria-pressed") == "false"
    expect tab.has_text(css("body"), "The server can't be reached")
  })
}

test "a mark outlasts a restart" {
  play(() => {
    (id, bo) = (asked(hire("ann", 12), "When is payday?"), hire("bo", 3))
    mark(bo, id)
    kill()
    start([])
    expect summary_for(bo, id).my_mark_day == 3
  })
}

// ## Merged threads

fn marks_of(reader: TestClient) -> List<(Text, Int?)> {
  reader.send(Server.journal.mine()).marked
    .map(it => (it.title, it.my_mark_day.map(day => Int(day))))
}

test "each person's marks count once in a merged thread, and an asker's don't" {
  play(() => {
    payday = discussed_payday()
    expect payday.mark_counts() == (2, 4)
    merge_into(payday.duplicate, payday.main)
    expect payday.mark_counts() == (3, 0) and summary_for(payday.cy, payday.main).reply_count == 1
    expect marks_of(payday.cy) == [("When is payday?", some(5))]
    for asker in [copy payday.ann, copy payday.bo] {
      expect mark(asker, payday.main) fails e and e.message.contains("You asked this")
      expect marks_of(asker).is_empty() and summary_for(asker, payday.main).my_mark_day is none
    }

    everyone = signed_in("admin").send(Server.people.list())
    expect everyone
        .filter(it => it.filed.marks > 0)
        .map(it => (it.name[..], it.filed.marks))
        .sorted()
      == [("Cy Okafor", 1), ("Di Moreau", 1), ("ed", 1)]

    separate_thread(payday.duplicate)
    expect payday.mark_counts() == (2, 4)
    expect marks_of(payday.cy) == [("When is payday?", some(7)), ("First salary date?", some(5))]
  })
}

test "marking a merged thread again changes nothing, and taking it back removes every mark" {
  play(() => {
    payday = merged_payday()
    for reader in [copy payday.cy, copy payday.di] { mark(reader, payday.main) }
    expect payday.mark_counts() == (3, 0) and marks_of(payday.cy) == [("When is payday?", some(5))]
    payday.cy.send(Server.marks.set(each(payday.main, payday.duplicate), false))
    expect payday.mark_counts() == (2, 0) and marks_of(payday.cy).is_empty()
    wait(24h)
    mark(payday.cy, payday.main)
    expect charted() == [(3, 1, 0), (8, 0, 1), (12, 1, 0), (22, 0, 2)]
    separate_thread(payday.duplicate)
    expect charted(topic: :pay) == [(5, 0, 1), (8, 0, 1), (12, 1, 0)]
    expect charted(topic: :work) == [(3, 1, 0), (14, 0, 1), (22, 0, 2)]
    expect payday.mark_counts() == (2, 3) and marks_of(payday.cy) == [("When is payday?", some(8))]
  })
}

test "someone who marks both threads as they're merged is counted once" {
  play(() => {
    (ann, cy, admin) = (hire("ann", 12), hire("cy", 5), signed_in("admin"))
    ids = [asked(ann, "Payday?"), asked(ann, "Wages?")]
    merging = merging_call(ids[1], ids[0])
    simulate(only: [], () => {
      statuses = tasks.map_index(3, turn => {
        if turn == 2 {
          admin.post_call(merging).status()
        } else {
          cy.post_call(Server.marks.set(ids[turn], true)).status()
        }
      })

      expect statuses[0] < 300 and (statuses[1] < 300 or statuses[1] == 403) and statuses[2] < 300
      expect summary_for(cy, ids[0]).mark_count == 1 and marks_of(cy) == [("Payday?", some(5))]
    })
  })
}
