import test_tabs { BrowserTab, css }
import server/scenarios { TestClient, becomes_true, wait }
import ../share/days { date }
import ./helpers {
  asked, hire, id_of, invited, mark, merge_into, pin, question, replied, retire_thread, revise,
  separate_thread, set_date, signed_in, unnamed,
}
import ./main { play }
import ./payday_story { Payday, merged_payday }
import ./state { Question }
import ./threads

with scenarios

// Ann asks one question a day, from her day `first` to her day `last`. Returns the threads' ids.
fn ask_daily(first: Int, last: Int) -> Map<Int, Text> {
  ann = hire("ann", first)
  var ids = Map<Int, Text>()
  for day in first..=last {
    ids[day] = asked(ann, "Q{day}")
    wait(24h)
  }

  ids
}

fn titles(tab: BrowserTab, section: Str) -> List<Text> { tab.texts(css("#{section} .title")) }

test "the front page has two days either side of yours, and then the next seven" with test_tabs {
  play(() => {
    ids = ask_daily(9, 20)
    mark(hire("cy", 1), ids.get(10) else never)

    // Twelve days have passed, so it's Saturday, March 13, and Bo is on day 12.
    tab = hire("bo", 0).open_tab("/")
    expect tab.is_visible("On your twelfth day")
    expect titles(tab, "around") == ["Q12", "Q10", "Q14", "Q13", "Q11"]
    expect titles(tab, "week") == ["Q13", "Q14", "Q15", "Q16", "Q17", "Q18", "Q19"]
    expect tab.texts(css("#week .when")) == [
      "Tomorrow", "Mon, Mar 15", "Tue, Mar 16", "Wed, Mar 17", "Thu, Mar 18", "Fri, Mar 19",
      "Sat, Mar 20",
    ]
    expect titles(tab, "unanswered") == ["Q9"]
  })
}

test "earlier hires are listed apart, and your own or a retired question isn't listed"
    with test_tabs {
  play(() => {
    (ann, bo) = (hire("ann", 13), hire("bo", 12))
    retire_thread(asked(ann, "Retired"))
    _ = (asked(ann, "Earlier"), asked(bo, "Mine"))
    _ = (asked(hire("cy", 12), "Same start"), asked(hire("di", 11), "Later"))
    tab = bo.open_tab("/")
    expect titles(tab, "around") == ["Earlier"] and titles(tab, "week") == ["Earlier"]
    expect titles(tab, "alongside") == ["Same start", "Later"]
  })
}

test "a question's place on the front page doesn't tell who hid their name, or when"
    with test_tabs {
  play(() => {
    (asker, named) = (hire("ann", each(11, 13)), hire("cy", 13))
    position = each(0..=2)
    for turn in 0..=2 {
      if turn == position { _ = asker.send(Server.threads.ask(unnamed("Hidden"))) }
      if turn < 2 { _ = asked(named, "Named {turn}") }
    }

    tab = hire("bo", 12).open_tab("/")
    expect titles(tab, "around") == ["Named 1", "Named 0", "Hidden"]
    expect titles(tab, "alongside") == []
  })
}

const hidden_names_line =
  "Questions with hidden names are listed here, no matter when their writers started."

test "the earlier hires' list says so while it has a question with a hidden name" with test_tabs {
  play(() => {
    ann = hire("ann", 12)
    id = ann.send(Server.threads.ask(unnamed("Am I lost?")))
    tabs = [hire("bo", 14).open_tab("/"), hire("cy", 12).open_tab("/")]
    for tab in tabs {
      expect titles(tab, "around") == ["Am I lost?"]
      expect tab.texts(css("#around h2 + p")) == [hidden_names_line]
    }

    revise(ann, id, it => { it.hides_name = false })
    for tab in tabs {
      expect becomes_true(15s, () => titles(tab, "alongside") == ["Am I lost?"])
      expect titles(tab, "around") == [] and not tab.is_visible(hidden_names_line)
    }
  })
}

// The day that the asker has reached. The reader is on day 12, so the last is too far off to list.
type AskerDay = Int where 11 <= it <= 15

// There are enough questions for the list to be cut short. Staff know each asker, hidden or not.
test "whatever is under the earlier hires' heading is by one, or the page says why not" (
  posts: [(AskerDay, Bool); 12],
  is_staff: Bool,
) with test_tabs {
  set_time_limit(2m)
  play(() => {
    askers = List.filled_by(5, i => hire("day{11 + i}", 11 + i))
    for at, (day, hides_name) in posts {
      _ = askers[day - 11].send(Server.threads.ask(Question { ..question("{at}"), hides_name }))
    }

    reader = invited("bo", if is_staff { :staff } else { :member }, date("2027-02-18")).0
    tab = reader.open_tab("/")
    shown = titles(tab, "around").map(title => posts[title.to_int() else never])
    expect shown.all(((day, _)) => day > 12) or tab.is_visible(hidden_names_line)
    expect tab.is_visible(hidden_names_line)
      == (not is_staff and shown.any(((_, hides_name)) => hides_name))
  })
}

test "a card shows the pinned answer and the counts, and can be marked" with test_tabs {
  play(() => {
    (ann, cy) = (hire("ann", 13), hire("cy", 50))
    id = asked(ann, "When is payday?")
    _ = replied(ann, id, "Anyone?")
    pin(replied(cy, id, "The 25th."))
    tab = hire("bo", 12).open_tab("/")
    expect tab.texts(css("#around .answer")) == ["The 25th."] and tab.is_visible("2 replies")
    tab.click("I wondered this too: When is payday?")
    expect tab.texts(css(".mark .count")) == ["1"]
    tab.click(css("#around .title"))
    expect tab.is_visible("You marked this on your day 12.")
  })
}

test "only a question that nobody has answered asks for help" with test_tabs {
  play(() => {
    ann = hire("ann", 3)
    _ = (asked(ann, "Open"), replied(hire("cy", 3), asked(ann, "Answered"), "Found it."))
    _ = replied(ann, asked(ann, "Added to"), "I meant a bike.")
    tab = hire("bo", 12).open_tab("/")
    expect titles(tab, "unanswered") == ["Added to", "Open"]
    expect tab.has_text(css("#unanswered"), "nobody has answered yet")
  })
}

test "before you start, the coming week is your first" with test_tabs {
  play(() => {
    _ = (asked(hire("ann", -1), "What should I wear?"), asked(hire("cy", 7), "A week in"))
    tab = hire("bo", -20).open_tab("/")
    expect titles(tab, "around") == ["What should I wear?"]
    expect tab.is_visible("Your first week") and titles(tab, "week") == ["A week in"]
    expect tab.texts(css("#week .when"))[0] == "Mon, Mar 22"
  })
}

test "an open front page follows a question that's refiled away" with test_tabs {
  play(() => {
    _ = asked(hire("ann", 13), "When is payday?")
    (tab, admin) = (hire("bo", 12).open_tab("/"), signed_in("admin"))
    expect titles(tab, "around") == ["When is payday?"]
    _ = admin.send(set_date(id_of(admin, "ann"), "2027-02-17", "2027-01-04"))
    expect becomes_true(15s, () => tab.has_text(css("#around"), "No earlier hire asked anything"))
  })
}

test "a day in the coming week shows its two most marked questions" with test_tabs {
  play(() => {
    (ann, cy, di) = (hire("ann", 17), hire("cy", 1), hire("di", 1))
    (top, second, _) = (asked(ann, "Top"), asked(ann, "Second"), asked(ann, "Unmarked"))
    for (reader, id) in [(copy cy, copy top), (di, top), (cy, second)] { mark(reader, id) }
    tab = hire("bo", 12).open_tab("/")
    expect titles(tab, "week") == ["Top", "Second"]
    tab.click("1 more")
    expect tab.texts(css("#results h2")) == ["3 questions from day 17"]
  })
}

test "a card has just the start of a long answer" with test_tabs {
  play(() => {
    ann = hire("ann", 13)
    pin(replied(ann, asked(ann, "Why?"), "€".repeat(500)))
    expect hire("bo", 12).open_tab("/").texts(css(".answer")) == ["{"€".repeat(133)}…"]
  })
}

test "a card doesn't jump away when you mark it" with test_tabs {
  play(() => {
    ann = hire("ann", 13)
    _ = (asked(ann, "Older"), asked(ann, "Newer"))
    tab = hire("bo", 12).open_tab("/")
    tab.click("I wondered this too: Older")
    expect titles(tab, "around") == ["Newer", "Older"] and tab.texts(css(".mark .count")) == ["1"]
  })
}

// ## Merged threads

// Where each thread is on the reader's front page, in order.
fn places(reader: TestClient) -> List<Text> {
  page = reader.send(Server.front_page.mine()) else panic("every hire has a front page")
  page.around.threads.map(it => "Earlier: {it.title}")
    + page.alongside.threads.map(it => "Alongside: {it.title}")
    + page.week.flat_map(coming => coming.shelf.threads.map(it => "Day {coming.day}: {it.title}"))
    + page.unanswered.threads.map(it => "Passed: {it.title}")
}

test "a merged thread is met at each stage where it was asked, but not by those who asked" {
  play(() => {
    payday = merged_payday()

    // It's March 3, so these are on days 3, 8 and 12.
    (fay, gus, hal) = (hire("fay", 1), hire("gus", 6), hire("hal", 10))
    expect places(fay) == ["Earlier: When is payday?"] and places(hal) == places(fay)
    expect places(gus) == ["Day 12: When is payday?"]
    expect places(payday.bo).is_empty() and places(payday.ann).is_empty()

    retire_thread(payday.main)
    for reader in [fay, gus, hal] { expect places(reader).is_empty() }
  })
}

test "a merged thread is listed once around today, and once in the coming week" {
  play(() => {
    (anns, fays) = (asked(hire("ann", 12), "Payday?"), asked(hire("fay", 13), "Pay?"))
    merge_into(asked(hire("gus", 11), "Wages?"), fays)
    merge_into(fays, anns)
    expect places(hire("hal", 11)) == ["Earlier: Payday?", "Day 12: Payday?"]
    expect places(hire("ida", 14)) == ["Alongside: Payday?", "Passed: Payday?"]
    expect places(hire("jo", 5)) == ["Day 11: Payday?"]
  })
}

test "a merged thread takes the best place that any of its questions would, with all its marks" {
  play(() => {
    (ann, bo, cy, di) = (hire("ann", 40), hire("bo", 11), hire("cy", 50), hire("di", 50))
    (main, old) = (asked(ann, "Main"), asked(bo, "Old duplicate"))
    marked = asked(bo, "Marked")
    reader = hire("ed", 10)
    merge_into(old, main)
    expect places(reader)[..2] == ["Earlier: Marked", "Earlier: Main"]

    merge_into(asked(bo, "New duplicate"), main)
    expect places(reader)[..2] == ["Earlier: Main", "Earlier: Marked"]
    mark(cy, marked)
    expect places(reader)[..2] == ["Earlier: Marked", "Earlier: Main"]

    separate_thread(old)
    for (marker, id) in [(cy, copy old), (di, copy main)] { mark(marker, id) }
    mark(ann, marked)
    merge_into(old, main)
    expect places(reader)[..2] == ["Earlier: Main", "Earlier: Marked"]
  })
}

test "a duplicate from the reader's very day puts its main thread first" {
  play(() => {
    main = asked(hire("ann", 13), "Main")
    mark(hire("cy", 50), asked(signed_in("ann"), "Marked"))
    merge_into(asked(hire("bo", 12), "Duplicate"), main)
    wait(24h)
    expect places(hire("ed", 11))[..2] == ["Earlier: Main", "Earlier: Marked"]
  })
}
