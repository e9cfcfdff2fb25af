import calls { Seen }
import test_tabs { BrowserTab, css }
import server/scenarios { TestClient, move_clock, wait }
import ../share/days { date }
import ./account
import ./browse { Filter }
import ./curation
import ./date_requests
import ./front_page
import ./helpers {
  asked, charted, hire, joined, listed, mark, merge_into, pin, question, replied, restoring,
  retire_thread, signed_in, take_thread_down, unnamed,
}
import ./main { play }
import ./payday_story { merged_payday }
import ./replies
import ./state { Question, SeenReply }
import ./threads

with scenarios

test "staff land on a desk that sorts threads by what they need" with test_tabs {
  play(() => {
    (ann, bo) = (hire("ann", 12), hire("bo", 3))
    _ = (asked(ann, "First"), asked(ann, "Second"), replied(bo, asked(ann, "Discussed"), "Maybe."))
    mark(bo, asked(ann, "Popular"))
    pin(replied(bo, asked(ann, "Settled"), "Yes."))
    retire_thread(asked(ann, "Retired"))
    joined("cy").send(Server.date_requests.send(date("2027-03-01"), ""))

    tab = signed_in("admin").open_tab("/")
    expect tab.address() == "/desk" and tab.is_visible("1 start date is waiting to be confirmed.")
    expect tab.texts(css("[role=tab] .badge")) == ["3", "1", "0"]
    expect tab.texts(css(".title")) == ["Popular", "First", "Second"]
    tab.click(css("[role=tab]:nth-of-type(2)"))
    expect tab.texts(css(".title")) == ["Discussed"]
    expect ann.send(Server.desk.overview()) fails e and e.kind is :forbidden
  })
}

test "a list on the desk counts every thread, and shows the oldest 30" with test_tabs {
  play(() => {
    ann = hire("ann", 12)
    for number in 1..=31 { _ = asked(ann, "Question {number}") }
    tab = signed_in("admin").open_tab("/desk")
    expect tab.texts(css("[role=tab] .badge")) == ["31", "0", "0"]
    expect tab.texts(css(".title")) == List.filled_by(30, at => "Question {at + 1}")
    expect tab.is_visible("These are the first 30 of 31.")
  })
}

// Which of the four lists have the one thread that there is. `reader` has passed its day.
fn queues(reader: TestClient) -> List<Text> {
  desk = signed_in("admin").send(Server.desk.overview())
  totals = [
    ("desk", desk.unanswered.total),
    ("been there", reader.send(Server.front_page.mine())?.unanswered.total else 0),
    ("filter", Int(listed(reader, Filter { status: :unanswered }).size)),
    ("no pin", desk.unpinned.total),
  ]
  expect totals.all(((_, total)) => total <= 1)
  totals.filter(((_, total)) => total == 1).map(((name, _)) => Text(name))
}

const waiting: List<Text> = ["desk", "been there", "filter"]

test "a question waits until someone other than its asker replies, or it has a pinned answer"
    with test_tabs {
  play(() => {
    (ann, bo, cy) = (hire("ann", 12), hire("bo", 5), hire("cy", 4))
    id = asked(bo, "Where do I park?")
    mark(cy, id)
    own = replied(bo, id, "I meant a bike.")
    expect queues(ann) == waiting
    office = signed_in("admin").open_tab("/desk")
    expect office.texts(css(".reply-count")) == ["1 reply"]
    expect office.has_text(css("[role=tab][aria-selected=true]"), "Unanswered")

    answer = replied(cy, id, "Level 2")
    expect queues(ann) == ["no pin"]
    cy.send(Server.replies.delete(Seen.of(answer)))
    expect queues(ann) == waiting
    pin(own)
    expect queues(ann).is_empty()
    pin(own, false)
    expect queues(ann) == waiting
  })
}

test "a merged thread waits by its main thread's own asker and replies" {
  play(() => {
    (ann, bo, di) = (hire("ann", 12), hire("bo", 5), hire("di", 40))
    main = asked(ann, "When is payday?")
    duplicate = bo.send(Server.threads.ask(unnamed("First salary date?")))
    pin(replied(di, duplicate, "Ask payroll."))
    merge_into(duplicate, main)
    _ = replied(ann, main, "Anyone?")
    expect queues(di) == waiting
    _ = replied(bo, main, "I'd like to know too.")
    expect queues(di) == ["no pin"]
  })
}

// Ann is the asker, and is likelier to reply than either of the others.
type Writer = Int where 0 <= it <= 3
type Talk = reply(Writer) | delete(Pick) | pin_or_unpin(Pick)
data Said { reply: SeenReply, is_by_asker: Bool, is_pinned: Bool = false }

test "the four lists agree with a plain model on whether a question is waiting" (
  steps: [Talk; 10],
  hides_name: Bool,
) {
  set_time_limit(2m)
  play(() => {
    (ann, bo, reader) = (hire("ann", 3), hire("bo", 3), hire("cy", 12))
    id = ann.send(Server.threads.ask(Question { ..question("Why?"), hides_name }))
    var said = List<Said>()
    for count, step in steps {
      staff = signed_in("admin")
      match step {
        :reply(writer) => {
          author = if writer <= 1 { ann } else if writer == 2 { bo } else { staff }
          said.push(Said { reply: replied(author, id, "{count}"), is_by_asker: writer <= 1 })
        }
        :delete(pick) if pick < said.size => {
          staff.send(Server.replies.delete(Seen.of(said.remove(pick).reply)))
        }
        :pin_or_unpin(pick) if pick < said.size => {
          said[pick].is_pinned = not said[pick].is_pinned
          pin(said[pick].reply, said[pick].is_pinned)
        }
        else => continue
      }

      if said.any(it => it.is_pinned) {
        expect queues(reader).is_empty()
      } else if said.all(it => it.is_by_asker) {
        expect queues(reader) == waiting
      } else {
        expect queues(reader) == ["no pin"]
      }
    }
  })
}

test "a thread comes up for checking after 180 days, even if its date is hidden from hires" {
  play(() => {
    ann = hire("ann", 12)
    _ = (asked(ann, "Where do I park?"), ann.send(Server.threads.ask(unnamed("Am I lost?"))))
    move_clock(24h * 180)
    expect signed_in("admin").send(Server.desk.overview()).aging.total == 0
    move_clock(24h)
    expect signed_in("admin").send(Server.desk.overview()).aging.total == 2
  })
}

// Moves the clock on, and opens "Getting old" on what has to be `today`.
fn open_aging_after(day_count: Int, today: Str) -> BrowserTab {
  move_clock(24h * day_count)
  admin = signed_in("admin")
  expect admin.send(Server.account.me()).today == date(today) and charted() == [(12, 35, 0)]
  admin.open_tab("/desk?tray=aging")
}

// How many are getting old, and how many of those are shown.
fn aging_counts(tab: BrowserTab) -> (Int?, Int) {
  (tab.texts(css("[role=tab] .badge"))[2].to_int(), tab.count(css(".title")))
}

test "staff clear 35 old threads that are still right, until another 180 days have passed"
    with test_tabs {
  set_time_limit(2m)
  play(() => {
    (ann, _) = (hire("ann", 12), hire("bo", 14))
    ids = List.filled_by(35, at => asked(ann, "Q{at}"))
    var tab = open_aging_after(180, "2027-08-28")
    expect aging_counts(tab) == (some(0), 0)
    tab.close()

    tab = open_aging_after(1, "2027-08-29")
    expect aging_counts(tab) == (some(35), 30)
    for at in 0..30 { tab.click("Still right: Q{at}") }
    expect tab.texts(css(".title")) == ["Q30", "Q31", "Q32", "Q33", "Q34"]
    expect signed_in("bo").send(Server.curation.say_still_right(ids[30])) fails e
      and e.kind is :forbidden
    tab.click(css("[role=tab]:nth-of-type(1)"))
    expect tab.count(css("button", text: "Still right")) == 0
    tab.close()

    tab = open_aging_after(180, "2028-02-25")
    expect aging_counts(tab) == (some(5), 5)
    tab.close()
    expect aging_counts(open_aging_after(1, "2028-02-26")) == (some(35), 30)
  })
}

test "a thread's page offers \"Still right\" only to staff, and only while it's due"
    with test_tabs {
  play(() => {
    address = "/questions/{asked(hire("ann", 12), "Where do I park?")}"
    button = "Still right: Where do I park?"
    move_clock(24h * 180)
    early = signed_in("admin").open_tab(address)
    expect early.is_visible("Retire") and not early.is_visible(button)
    early.close()

    move_clock(24h)
    (office, own) = (signed_in("admin").open_tab(address), signed_in("ann").open_tab(address))
    as_it_was = own.screen()
    expect not own.is_visible(button)
    office.click(button)
    expect office.is_visible("Retire") and not office.is_visible(button)
    own.reload()
    expect own.screen() == as_it_was
  })
}

test "a hire can't say that a thread is still right, and nobody can if it's retired" {
  play(() => {
    (ann, admin) = (hire("ann", 12), signed_in("admin"))
    id = asked(ann, "Where do I park?")
    checking = Server.curation.say_still_right(id)
    for other in [ann, hire("bo", 14)] {
      expect other.send(checking) fails e and e.kind is :forbidden
    }

    if each(true, false) { retire_thread(id) } else { take_thread_down(id) }
    expect admin.send(checking) fails e and e.message == "This thread has been retired."
  })
}

// Sums of these often come to just 180 or 181 days.
table Gap | days: Int {
  one     | 1
  half    | 90
  whole   | 180
}

type Pick = Int where 0 <= it <= 2
type Upkeep = wait(Gap) | say_still_right(Pick) | retire_or_restore(Pick)

// A plain model, which counts the days that each thread has gone unchecked.
data Aged { id: Text, days: Int = 0, is_retired: Bool = false }

test "the desk and each thread's page agree with a plain model on what's getting old" (
  steps: [Upkeep; 16],
) {
  set_time_limit(2m)
  play(() => {
    ann = hire("ann", 12)
    var threads = List.filled_by(3, _ => Aged { id: asked(ann, "Why?") })
    var admin = signed_in("admin")
    for step in steps {
      match step {
        :wait(gap) => {
          move_clock(24h * gap.days)
          admin = signed_in("admin")
          for edit thread in threads { thread.days += gap.days }
        }
        :say_still_right(pick) => {
          edit thread = threads[pick]
          is_refused = admin.send(Server.curation.say_still_right(thread.id)) fails _
          expect is_refused == thread.is_retired
          if not is_refused { thread.days = 0 }
        }
        :retire_or_restore(pick) => {
          edit thread = threads[pick]
          if thread.is_retired {
            admin.send(restoring(thread.id))
          } else {
            retire_thread(thread.id)
          }

          thread.is_retired = not thread.is_retired
        }
      }

      due = threads.filter(it => it.days > 180 and not it.is_retired).map(it => copy it.id)
      expect admin.send(Server.desk.overview()).aging.threads.map(it => copy it.id) == due
      for thread in threads {
        expect admin.send(Server.threads.page(thread.id)).is_aging == due.has(thread.id)
      }
    }
  })
}

test "a new forum tells staff how to begin" with test_tabs {
  play(() => {
    tab = signed_in("admin").open_tab("/")
    expect tab.is_visible("Getting the forum going")
    _ = asked(hire("ann", 12), "Where do I park?")
    tab.reload()
    expect not tab.is_visible("Getting the forum going")
  })
}

test "only a main thread gets old, and not its duplicate" {
  play(() => {
    payday = merged_payday()
    move_clock(24h * 181)
    admin = signed_in("admin")
    expect admin.send(Server.desk.overview()).aging.threads.map(it => it.id) == [payday.main]
    expect admin.send(Server.threads.page(payday.main)).is_aging
    expect not admin.send(Server.threads.page(payday.duplicate)).is_aging
  })
}
