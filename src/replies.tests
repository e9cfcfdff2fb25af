import test_tabs { css }
import server/scenarios { TestClient, becomes_true, wait }
import ./account { joined }
import ./main { play }
import ./people { invited }
import ./start_dates { hire }
import ./state { SeenReply }
import ./threads { asked }

with scenarios

pub fn replied(author: TestClient, thread_id: Str, text: Str) -> SeenReply {
  author.send(Server.replies.add(thread_id, text))
  reply = author.send(Server.threads.page(thread_id)).replies.first_where(it => it.text == text)
  SeenReply { thread_id, id: reply?.id else panic("it isn't listed"), text }
}

test "replies are listed oldest first, each with its writer's stage" with test_tabs {
  play(() => {
    (ann, bo, (olga, _)) = (hire("ann", 12), hire("bo", 40), invited("olga", :staff))
    id = asked(ann, "When is payday?")
    bo.send(Server.replies.add(asked(bo, "Where do I park?"), "That's another thread."))
    tab = ann.open_tab("/questions/{id}")
    expect tab.is_visible("No replies yet")

    bo.send(Server.replies.add(id, "The 25th, I think."))
    olga.send(Server.replies.add(id, "It's the 25th."))
    expect becomes_true(15s, () => tab.is_visible("2 replies"))
    wait(24h)
    tab.type("Your reply", "Thanks!")
    tab.click("Post reply")
    expect tab.value("Your reply") == ""
    expect tab.texts(css(".reply .prose")) == ["The 25th, I think.", "It's the 25th.", "Thanks!"]
    expect tab.texts(css(".reply strong")) == ["bo", "olga", "ann"]
    expect tab.texts(css(".reply .standing")) == ["Day 40", "Orientation staff", "Day 13"]
  })
}

test "a stranger can't reply, and nobody can reply to a thread that isn't there" {
  play(() => {
    ann = hire("ann", 12)
    replying = Server.replies.add(asked(ann, "When is payday?"), "Never.")
    expect joined("mal").send(replying) fails e and e.kind is :forbidden
    expect ann.send(Server.replies.add("nothing", "Hello?")) fails e and e.kind is :not_found
  })
}
