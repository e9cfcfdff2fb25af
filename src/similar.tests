import test_tabs { css }
import server/scenarios { TestClient, wait }
import ./account { joined, signed_in }
import ./curation { retire_thread }
import ./main { play }
import ./marks { mark }
import ./merging { merge_into }
import ./start_dates { hire }
import ./threads { asked }

with scenarios

test "typing a question brings up those that share its words, best first" with test_tabs {
  play(() => {
    ann = hire("ann", 30)
    _ = (asked(ann, "Is there bike parking?"), asked(ann, "Where do I park?"))
    _ = asked(ann, "Where can I get lunch?")
    retire_thread(asked(ann, "Parking a bike at the old office"))

    tab = hire("bo", 3).open_tab("/ask")
    tab.type("Your question", "Where can I park my bike?")
    wait(1s)
    expect tab.texts(css("aside .title")) == ["Is there bike parking?", "Where do I park?"]
    tab.type("Your question", "Where can I?")
    wait(1s)
    expect tab.count(css("aside .title")) == 0
    expect joined("mal").send(Server.similar.to("Parking")) fails e and e.kind is :forbidden
  })
}

fn suggested(reader: TestClient, title: Str) -> List<Text> {
  reader.send(Server.similar.to(title)).map(it => it.title)
}

test "the same title is suggested, and so is one that shares a two-letter word in capitals"
    with test_tabs {
  play(() => {
    (ann, bo) = (hire("ann", 12), hire("bo", 5))
    for title in ["How do I get my ID?", "Where is HR?", "Is it far?"] { _ = asked(ann, title) }
    tab = bo.open_tab("/ask")
    tab.type("Your question", "how do i get my id")
    wait(1s)
    expect tab.texts(css("aside .title")) == ["How do I get my ID?"]
    expect suggested(bo, "HR phone number") == ["Where is HR?"]
    for title in ["Who runs IT?", "Where can I?"] { expect suggested(bo, title).is_empty() }

    office = signed_in("admin").open_tab("/questions/{asked(bo, "Where is HR?")}")
    office.click("Merge")
    expect office.texts(css("dialog .title")) == ["Where is HR?"]
    expect office.texts(css("dialog small")) == ["Day 12 · 0 replies · 0 marks"]
  })
}

test "punctuation hides no shared word, and the same title comes before the most marked" {
  play(() => {
    (ann, cy) = (hire("ann", 12), hire("cy", 4))
    cases = [
      ("[VPN] will not connect", "VPN is down"),
      ("¿Cuándo cobramos?", "Cuándo llega"),
      ("«Зарплата» задерживается", "Зарплата"),
      ("Is there Wi-Fi?", "Wi-Fi password"),
    ]
    for (title, _) in cases { _ = asked(ann, title) }
    for (title, typed) in cases { expect suggested(cy, typed) == [Text(title)] }

    _ = asked(ann, "Bike parking?")
    mark(cy, asked(ann, "Is bike parking free?"))
    expect suggested(cy, "bike parking") == ["Bike parking?", "Is bike parking free?"]
  })
}

test "a duplicate's title brings up its main thread first, unless that's retired" {
  play(() => {
    (ann, cy) = (hire("ann", 12), hire("cy", 4))
    main = asked(ann, "Badges")
    merge_into(asked(ann, "How do I get my ID?"), main)
    mark(cy, asked(ann, "I lost my ID"))
    expect suggested(cy, "How do I get my ID") == ["Badges", "I lost my ID"]
    offered =
      signed_in("admin").send(Server.merging.candidates(asked(cy, "how do I get my ID"), ""))
    expect offered.threads.map(it => it.title) == ["Badges", "I lost my ID"]
    retire_thread(main)
    expect suggested(cy, "How do I get my ID") == ["how do I get my ID", "I lost my ID"]
  })
}
