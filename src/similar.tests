import test_tabs { css }
import server/scenarios { wait }
import ./account { joined }
import ./curation { retire_thread }
import ./main { play }
import ./start_dates { hire }
import ./threads { asked }

with scenarios

test "typing a question brings up those that share its words, best first" with test_tabs {
  play(() => {
    ann = hire("ann", 30)
    _ = (asked(ann, "Is there bike parking?"), asked(ann, "Where do I park?"))
    _ = asked(ann, "Where can I get lunch?")
    retire_thread(asked(ann, "Parking a bike at the old office"))

    tab = hire("bo", 3).open_tab("/ask")
    tab.type("Your question", "Where can I park my bike?")
    wait(1s)
    expect tab.texts(css("aside .title")) == ["Is there bike parking?", "Where do I park?"]
    tab.type("Your question", "Where can I?")
    wait(1s)
    expect tab.count(css("aside .title")) == 0
    expect joined("mal").send(Server.similar.to("Parking")) fails e and e.kind is :forbidden
  })
}
