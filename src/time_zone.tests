import test_tabs { css }
import server/scenarios { wait }
import ./helpers { asked, hire, replied, signed_in }
import ./main { play }

with scenarios

test "the day changes at the company's midnight, even in a tab that's left open" with test_tabs {
  play(() => {
    office = signed_in("admin").open_tab("/people")
    office.click("Change time zone")
    office.type("Time zone", "tokyo")
    office.click("Asia/Tokyo")
    office.click("Save")
    expect office.has_text(css("main"), "Days change at midnight in Asia/Tokyo.")
    office.close()

    // The scene began at 18:00 in Tokyo.
    wait(5h + 50m)
    tab = hire("ann", 12).open_tab("/")
    expect tab.is_visible("On your twelfth day")
    wait(11m)
    expect tab.is_visible("On your thirteenth day")
  })
}

test "a question and its replies keep their days when the time zone changes" with test_tabs {
  play(() => {
    ann = hire("ann", 12)
    id = asked(ann, "When is payday?")
    _ = replied(ann, id, "Anyone?")

    // It's still Sunday there.
    _ = signed_in("admin").send(Server.time_zone.set(Edit.of("UTC", "Pacific/Honolulu")))
    tab = ann.open_tab("/questions/{id}")
    expect tab.attribute(css(".leaf"), "aria-label") == "Day 12"
    expect tab.texts(css(".reply .standing")) == ["Day 12"]
  })
}

test "only staff can choose the time zone, and it has to be a real one" {
  play(() => {
    expect hire("ann", 1).send(Server.time_zone.set(Edit.of("UTC", "Asia/Tokyo"))) fails e
      and e.kind is :forbidden
    expect signed_in("admin").send(Server.time_zone.set(Edit.of("UTC", "Mars/Olympus"))) fails e
      and e.message == "Choose a time zone from the list."
  })
}
