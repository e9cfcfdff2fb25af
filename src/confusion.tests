import test_tabs { BrowserTab, css }
import server/scenarios { becomes_true, wait }
import ./helpers {
  asked, charted, hire, id_of, invited, mark, merge_into, retire_thread, separate_thread, set_date,
  signed_in,
}
import ./main { play }
import ./payday_story { Payday, discussed_payday, merged_payday, refile_after_restart }

with scenarios

// Returns the staff's tab on this forum, where parking has been retired:
//
//     Thread    Asked on   Marked on
//     Payday    day 12     days 3, 3 and 40
//     Parking   day 3      day 13
//     Lunch     day 0      day 4
fn open_sample_chart() -> BrowserTab {
  (ann, bo, cy) = (hire("ann", 12), hire("bo", 3), hire("cy", 3))
  (payday, parking) = (asked(ann, "Payday", :pay), asked(bo, "Parking", :office))
  lunch = asked(hire("di", -5), "Lunch", :office)
  for reader in [copy bo, copy cy, hire("ed", 40)] { mark(reader, payday) }
  wait(24h)
  mark(ann, parking)
  mark(cy, lunch)
  mark(bo, payday)  // This is a repeat, so it stays on day 3.
  retire_thread(parking)
  invited("olga", :staff).0.open_tab("/confusion")
}

fn bar_labels(tab: BrowserTab) -> List<Text> { tab.texts(css("button.bar .sr-only")) }

test "each mark is charted once, on its own reader's day" with test_tabs {
  play(() => {
    tab = open_sample_chart()
    expect bar_labels(tab) == [
      "Before day 1: 1 question, 0 marks",
      "Day 3: 1 question, 2 marks",
      "Day 4: 0 questions, 1 mark",
      "Day 12: 1 question, 0 marks",
      "Day 13: 0 questions, 1 mark",
    ]
    expect tab.is_visible("After day 30: 0 questions, 1 mark")
    expect tab.texts(css(".peaks strong")) == ["Day 3", "Before day 1", "Day 4", "Day 12", "Day 13"]
    expect tab.texts(css(".peaks .total")) == ["3", "1", "1", "1", "1"]
    expect tab.texts(css(".legend li")) == ["3 questions asked", "4 marks of “I wondered this too”"]

    tab.click("60 days")
    expect bar_labels(tab).last() == "Day 40: 0 questions, 1 mark"
  })
}

test "the bars are drawn to the axis's scale" with test_tabs {
  play(() => {
    tab = open_sample_chart()
    expect tab.texts(css(".y-axis span")) == ["4", "3", "2", "1", "0"]
    day_3 = ".bar[aria-pressed=true]"
    expect tab.attribute(css("{day_3} .questions"), "style")?.contains("25") == true
    expect tab.attribute(css("{day_3} .marks"), "style")?.contains("50") == true
  })
}

test "a bar opens the threads behind it, starting with the highest" with test_tabs {
  play(() => {
    tab = open_sample_chart()
    expect tab.texts(css("#sources .title")) == ["Payday", "Parking"]
    expect tab.texts(css("#sources .note")) == ["2 marks on this day", "Asked on this day"]
    tab.click("Day 4: 0 questions, 1 mark")
    expect tab.texts(css("#sources .title")) == ["Lunch"]
  })
}

test "staff narrow the chart by topic, and leave out what's retired" with test_tabs {
  play(() => {
    tab = open_sample_chart()
    tab.type("Topic", "Around the office")
    expect tab.texts(css(".peaks strong")) == ["Before day 1", "Day 3", "Day 4", "Day 13"]
    tab.click("Leave out retired threads")
    expect bar_labels(tab) == ["Before day 1: 1 question, 0 marks", "Day 4: 0 questions, 1 mark"]
  })
}

test "a new start date moves that person's question and mark in an open chart" with test_tabs {
  play(() => {
    (tab, admin) = (open_sample_chart(), signed_in("admin"))
    _ = admin.send(set_date(id_of(admin, "bo"), "2027-02-27", "2027-02-22"))
    expected: List<Text> = [
      "Before day 1: 1 question, 0 marks",
      "Day 3: 0 questions, 1 mark",
      "Day 4: 0 questions, 1 mark",
      "Day 8: 1 question, 1 mark",
      "Day 12: 1 question, 0 marks",
      "Day 13: 0 questions, 1 mark",
    ]
    expect becomes_true(15s, () => bar_labels(tab) == expected)
  })
}

test "an empty chart says so, and a hire can't see one" with test_tabs {
  play(() => {
    expect signed_in("admin")
      .open_tab("/confusion")
      .has_text(css(".empty"), "Nothing has been asked")
    ann = hire("ann", 12)
    scope = Scope { last_day: 30, topic: none, skips_retired: false }
    expect ann.send(Server.confusion.chart(scope, none)) fails e and e.kind is :forbidden
    expect not ann.open_tab("/").is_visible("Confusion")
  })
}

test "the last day has a bar and isn't also counted as later, and five peaks are listed"
    with test_tabs {
  play(() => {
    id = asked(hire("ann", 30), "Payday")
    for day in [1, 2, 3, 4, 5, 30, 31] { mark(hire("reader-{day}", day), id) }
    tab = signed_in("admin").open_tab("/confusion")
    expect bar_labels(tab).last() == "Day 30: 1 question, 1 mark"
    expect tab.is_visible("After day 30: 0 questions, 1 mark")
    expect tab.texts(css(".peaks strong")) == ["Day 30", "Day 1", "Day 2", "Day 3", "Day 4"]
  })
}

// ## Merged threads

test "the chart keeps each question on its day, and goes by the main thread's topic and retirement" {
  play(() => {
    payday = discussed_payday()
    expect charted() == [(3, 1, 0), (5, 0, 2), (7, 0, 1), (12, 1, 0), (14, 0, 1), (22, 0, 2)]
    merge_into(payday.duplicate, payday.main)
    merged = [(3, 1, 0), (5, 0, 1), (12, 1, 0), (22, 0, 2)]
    expect charted() == merged and charted(topic: :pay) == merged and charted(topic: :work) == []
    retire_thread(payday.main)
    expect charted() == merged and charted(skips_retired: true) == []
  })
}

test "a new start date refiles what's in a merged thread, even the marks that don't count" {
  play(() => {
    payday = merged_payday()
    refile_after_restart()
    expect charted() == [(5, 1, 0), (6, 0, 1), (12, 1, 0), (22, 0, 2)]
    separate_thread(payday.duplicate)
    expect payday.mark_counts() == (2, 4)
    expect charted()
      == [(5, 1, 0), (6, 0, 1), (7, 0, 1), (8, 0, 1), (12, 1, 0), (14, 0, 1), (22, 0, 2)]
  })
}

test "a merged thread is behind a bar once, with all that it adds" with test_tabs {
  play(() => {
    payday = merged_payday()
    for name in ["fay", "gus"] { merge_into(asked(hire(name, 3), "Wages?"), payday.main) }
    tab = signed_in("admin").open_tab("/confusion?day=5")
    expect tab.texts(css("#sources .title")) == ["When is payday?"]
    expect tab.texts(css("#sources .note")) == ["Asked 2 times on this day, with 1 mark"]
  })
}

test "a mark and a duplicate from before day 1 are on a card, and behind the first bar"
    with test_tabs {
  play(() => {
    (main, yan) = (asked(hire("ann", 12), "When is payday?"), hire("yan", 0))
    mark(yan, main)
    merge_into(asked(hire("zoe", -2), "First salary date?"), main)
    expect yan.open_tab("/yours").texts(css("#marked :is(.note, .also-asked)"))
      == ["Marked before your first day", "Also asked before day 1"]

    tab = signed_in("admin").open_tab("/confusion?day=12")
    tab.click(bar_labels(tab)[0])
    expect tab.texts(css("#sources :is(h2, .note, .title)")) == [
      "What puzzled people before they started",
      "Asked on this day, with 1 mark",
      "When is payday?",
    ]
  })
}
