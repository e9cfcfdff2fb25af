import tasks
import test_tabs { css }
import server/scenarios { kill, start, wait }
import ./helpers { asked, hire, joined, mark, signed_in, summary_for }
import ./main { play }

with scenarios

test "a reader marks a thread on their own day, and can take it back" with test_tabs {
  play(() => {
    id = asked(hire("ann", 12), "When is payday?")
    mark(hire("cy", 30), id)
    tab = hire("bo", 3).open_tab("/questions/{id}")
    expect tab.texts(css(".mark .count")) == ["1"]
    tab.click("I wondered this too: When is payday?")
    expect tab.texts(css(".mark .count")) == ["2"]
    expect tab.is_visible("You marked this on your day 3.")
    tab.click("I wondered this too: When is payday?")
    expect tab.texts(css(".mark .count")) == ["1"]
    expect tab.attribute(css(".mark"), "aria-pressed") == "false"
  })
}

test "marking again counts once and keeps its day, but a mark that's made afresh has a new day" {
  play(() => {
    (id, bo) = (asked(hire("ann", 12), "When is payday?"), hire("bo", 3))
    mark(bo, id)
    wait(48h)
    mark(bo, id)
    expect summary_for(bo, id).mark_count == 1 and summary_for(bo, id).my_mark_day == 3
    bo.send(Server.marks.set(id, false))
    mark(bo, id)
    expect summary_for(bo, id).mark_count == 1 and summary_for(bo, id).my_mark_day == 5
  })
}

test "the asker, a stranger and staff with no start date can't mark" with test_tabs {
  play(() => {
    ann = hire("ann", 12)
    id = asked(ann, "When is payday?")
    marking = Server.marks.set(id, true)
    expect ann.open_tab("/questions/{id}").count(css("button.mark")) == 0
    expect ann.send(marking) fails e and e.message == "You asked this, so you're already counted."
    expect joined("mal").send(marking) fails e and e.kind is :forbidden
    expect signed_in("admin").send(marking) fails e and e.message.contains("need a start date")
    expect ann.send(Server.marks.set("nothing", true)) fails e and e.kind is :not_found
    expect summary_for(ann, id).mark_count == 0
  })
}

test "three people who each mark twice at the same moment count as three" {
  play(() => {
    id = asked(hire("ann", 12), "When is payday?")
    readers = ["bo", "cy", "di"].map(name => hire(name, 3))
    simulate(only: [], () => {
      replies = tasks.map_index(6, i => readers[i % 3].post_call(Server.marks.set(id, true)))
      expect replies.all(reply => reply.status() < 300)
      expect summary_for(readers[0], id).mark_count == 3
    })
  })
}

test "a mark shows at once, and goes back if it can't be saved" with test_tabs {
  play(() => {
    tab = hire("bo", 3).open_tab("/questions/{asked(hire("ann", 12), "When is payday?")}")
    tab.set_network(:offline)
    tab.click(css(".mark"))
    expect tab.texts(css(".mark .count")) == ["1"]
    wait(1m)
    expect tab.count(css(".mark .count")) == 0
      and tab.attribute(css(".mark"), "aria-pressed") == "false"
    expect tab.has_text(css("body"), "The server can't be reached")
  })
}

test "a mark outlasts a restart" {
  play(() => {
    (id, bo) = (asked(hire("ann", 12), "When is payday?"), hire("bo", 3))
    mark(bo, id)
    kill()
    start([])
    expect summary_for(bo, id).my_mark_day == 3
  })
}
