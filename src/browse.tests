import test_tabs { BrowserTab, css }
import server/scenarios
import ./desk
import ./helpers {
  asked, hire, joined, listed, mark, merge_into, pin, replied, retire_thread, signed_in,
}
import ./main { play }
import ./payday_story { Payday, merged_payday }
import ./similar

with scenarios

fn open_sample() -> BrowserTab {
  (ann, bo) = (hire("ann", 12), hire("bo", 3))
  (id, _) = (asked(ann, "When is payday?", :pay), asked(ann, "Is the café open?", :office))
  _ = (
    asked(bo, "Where do I park?", :office),
    asked(hire("cy", 70), "Do days off carry over?", :time_off),
  )
  retire_thread(asked(bo, "Where's the old office?", :office))
  mark(hire("di", 1), id)
  _ = replied(bo, id, "Your salary comes on the 25th.")
  bo.open_tab("/questions")
}

fn titles(tab: BrowserTab) -> List<Text> { tab.texts(css(".title")) }

test "threads are lined up by day, with the most marked first in each" with test_tabs {
  play(() => {
    tab = open_sample()
    expect titles(tab)
      == ["Where do I park?", "When is payday?", "Is the café open?", "Do days off carry over?"]
    expect tab.texts(css("#results h2")) == ["4 questions"]
  })
}

test "the calendar counts each day's threads, and picks a day" with test_tabs {
  play(() => {
    tab = open_sample()
    expect tab.texts(css(".days .busy")) == ["3", "12"] and tab.texts(css(".days .today")) == ["3"]
    expect tab.texts(css(".days .shade-2")) == ["3"] and tab.texts(css(".days .shade-3")) == ["12"]
    tab.click("Day 12, 2 questions")
    expect titles(tab) == ["When is payday?", "Is the café open?"]
    expect tab.texts(css("#results h2")) == ["2 questions from day 12"]
    tab.click("Later days")
    tab.click("Day 70, 1 question")
    expect titles(tab) == ["Do days off carry over?"]
    tab.click("Show all days")
    expect titles(tab).size == 4
  })
}

test "the heading names the days that the address asks for" with test_tabs {
  play(() => {
    for (name, day) in [("ann", 12), ("bo", 5), ("cy", 4), ("zoe", -2)] {
      _ = asked(hire(name, day), "{name}'s")
    }

    tab = signed_in("ann").open_tab("/questions?to=4")
    expect tab.texts(css("#results h2")) == ["2 questions up to day 4"]
    expect titles(tab) == ["zoe's", "cy's"]
    tab.visit("/questions?from=5")
    expect tab.texts(css("#results h2")) == ["2 questions from day 5 on"]
    tab.visit("/questions?from=0&to=0")
    expect tab.texts(css("#results h2")) == ["1 question from before day 1"]
  })
}

test "the calendar is drawn for a link to the last day that there is" with test_tabs {
  play(() => {
    tab = hire("ann", 12).open_tab("/questions?from=4000000")
    expect tab.is_visible("Days 3999969 to 4000000") and tab.is_disabled("Later days")
  })
}

// These are the two screens that take numbers from their address.
test "a screen is drawn for any numbers in its address" (from: Day, to: Day, number: Int)
    with test_tabs {
  set_time_limit(2m)
  play(() => {
    _ = asked(hire("ann", 12), "When is payday?")
    tab = signed_in("admin").open_tab("/questions?from={from}&to={to}&page={number}")
    expect tab.count(css(".days [aria-label^='{days.label(from)},']")) == 1
    tab.visit("/confusion?day={from}&last_day={number}")
    expect tab.count(css("#sources")) == 1
  })
}

test "a search needs every word, in the question or a reply, whatever its case or accents"
    with test_tabs {
  play(() => {
    tab = open_sample()
    tab.type("Search", "CAFE")
    expect titles(tab) == ["Is the café open?"]
    tab.type("Search", "salary when")
    expect titles(tab) == ["When is payday?"]
    tab.type("Search", "salary park")
    expect tab.has_text(css(".empty"), "No questions match")
  })
}

test "the list narrows by topic and by status" with test_tabs {
  play(() => {
    tab = open_sample()
    tab.type("Status", "Unanswered")
    expect titles(tab) == ["Where do I park?", "Is the café open?", "Do days off carry over?"]
    tab.type("Topic", "Around the office")
    expect titles(tab) == ["Where do I park?", "Is the café open?"]
    tab.type("Status", "Retired")
    expect titles(tab) == ["Where's the old office?"]
  })
}

test "a full front page leads to the rest, a page at a time" with test_tabs {
  play(() => {
    ann = hire("ann", 13)
    for number in 1..=22 { _ = asked(ann, "Q{number}") }
    _ = asked(hire("cy", 15), "Too far ahead")
    tab = hire("bo", 12).open_tab("/")
    expect tab.count(css("#around .title")) == 8 and tab.is_visible("20 more")
    tab.click("See all the questions from these days")
    expect tab.texts(css("#results h2")) == ["22 questions from days 10 to 14"]
      and titles(tab).size == 20
    tab.click("Next page")
    expect titles(tab) == ["Q2", "Q1"]
    expect ann.send(Server.browse.list(Filter {}, each(99, Int.max_value()))).page == 2
  })
}

test "a stranger can't browse or search" {
  play(() => {
    expect joined("mal").send(Server.browse.list(Filter {}, 1)) fails e and e.kind is :forbidden
  })
}

// ## Merged threads

test "lists, searches and suggestions have the main thread in place of its duplicates, once" {
  play(() => {
    payday = merged_payday()
    cy = payday.cy
    main: List<Text> = ["When is payday?"]
    for search in ["", "salary", "payroll", "pay", "25th"] {
      expect listed(cy, Filter { search }) == main
    }

    expect listed(cy, Filter { from: 1, to: 4 }) == main and listed(cy, Filter { to: 12 }) == main
    expect listed(cy, Filter { search: "25th", to: 4 }) == main
    for filter in [
      Filter { from: 4, to: 11 },
      Filter { search: "salary 25th" },
      Filter { topic: :work },
    ] {
      expect listed(cy, filter).is_empty()
    }

    for title in ["salary date", "salary on payday"] {
      expect cy.send(Server.similar.to(title)).map(it => it.title) == main
    }

    desk = signed_in("admin").send(Server.desk.overview())
    expect desk.unpinned.total == 0 and desk.unanswered.total == 0
  })
}

test "a main thread's replies are its own, and the calendar has it once on each of its days" {
  play(() => {
    (ann, bo) = (hire("ann", 12), hire("bo", 3))
    main = asked(ann, "Payday?")
    for asker in [copy ann, copy bo, copy bo] {
      duplicate = asked(asker, "Wages?")
      pin(replied(ann, duplicate, "The 25th."))
      merge_into(duplicate, main)
    }

    expect listed(bo, Filter { status: :unanswered }) == ["Payday?"]
    expect signed_in("admin").send(Server.desk.overview()).unanswered.total == 1
    calendar = bo.send(Server.browse.list(Filter {}, 1)).calendar
    expect calendar.map(it => (Int(it.day), it.count)).sorted() == [(3, 1), (12, 1)]

    retire_thread(main)
    expect listed(bo, Filter {}).is_empty() and bo.send(Server.similar.to("wages")).is_empty()
    expect listed(bo, Filter { search: "wages", status: :retired }) == ["Payday?"]
  })
}
