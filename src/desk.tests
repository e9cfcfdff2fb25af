import test_tabs { css }
import server/scenarios { move_clock }
import ../share/days { date }
import ./account { joined, signed_in }
import ./curation { pin, restoring, retire_thread, take_thread_down }
import ./date_requests
import ./main { play }
import ./marks { mark }
import ./replies { replied }
import ./start_dates { hire }
import ./threads { asked, unnamed }

with scenarios

test "staff land on a desk that sorts threads by what they need" with test_tabs {
  play(() => {
    (ann, bo) = (hire("ann", 12), hire("bo", 3))
    _ = (asked(ann, "First"), asked(ann, "Second"), replied(bo, asked(ann, "Discussed"), "Maybe."))
    mark(bo, asked(ann, "Popular"))
    pin(replied(bo, asked(ann, "Settled"), "Yes."))
    retire_thread(asked(ann, "Retired"))
    joined("cy").send(Server.date_requests.send(date("2027-03-01"), ""))

    tab = signed_in("admin").open_tab("/")
    expect tab.address() == "/desk" and tab.is_visible("1 start date is waiting to be confirmed.")
    expect tab.texts(css("[role=tab] .badge")) == ["3", "1", "0"]
    expect tab.texts(css(".title")) == ["Popular", "First", "Second"]
    tab.click(css("[role=tab]:nth-of-type(2)"))
    expect tab.texts(css(".title")) == ["Discussed"]
    expect ann.send(Server.desk.overview()) fails e and e.kind is :forbidden
  })
}

test "a thread comes up for checking after 180 days, even if its date is hidden from hires" {
  play(() => {
    ann = hire("ann", 12)
    _ = (asked(ann, "Where do I park?"), ann.send(Server.threads.ask(unnamed("Am I lost?"))))
    move_clock(24h * 180)
    expect signed_in("admin").send(Server.desk.overview()).aging.total == 0
    move_clock(24h)
    expect signed_in("admin").send(Server.desk.overview()).aging.total == 2
  })
}

test "a hire can't say that a thread is still right, and nobody can if it's retired" {
  play(() => {
    (ann, admin) = (hire("ann", 12), signed_in("admin"))
    id = asked(ann, "Where do I park?")
    checking = Server.curation.say_still_right(id)
    for other in [ann, hire("bo", 14)] {
      expect other.send(checking) fails e and e.kind is :forbidden
    }

    if each(true, false) { retire_thread(id) } else { take_thread_down(id) }
    expect admin.send(checking) fails e and e.message == "This thread has been retired."
  })
}

// Sums of these often come to just 180 or 181 days.
table Gap | days: Int {
  one     | 1
  half    | 90
  whole   | 180
}

type Pick = Int where 0 <= it <= 2
type Upkeep = wait(Gap) | say_still_right(Pick) | retire_or_restore(Pick)

// A plain model, which counts the days that each thread has gone unchecked.
data Aged { id: Text, days: Int = 0, is_retired: Bool = false }

test "the desk and each thread's page agree with a plain model on what's getting old" (
  steps: [Upkeep; 16],
) {
  set_time_limit(2m)
  play(() => {
    ann = hire("ann", 12)
    var threads = List.filled_by(3, _ => Aged { id: asked(ann, "Why?") })
    var admin = signed_in("admin")
    for step in steps {
      match step {
        :wait(gap) => {
          move_clock(24h * gap.days)
          admin = signed_in("admin")
          for edit thread in threads { thread.days += gap.days }
        }
        :say_still_right(pick) => {
          edit thread = threads[pick]
          is_refused = admin.send(Server.curation.say_still_right(thread.id)) fails _
          expect is_refused == thread.is_retired
          if not is_refused { thread.days = 0 }
        }
        :retire_or_restore(pick) => {
          edit thread = threads[pick]
          if thread.is_retired {
            admin.send(restoring(thread.id))
          } else {
            retire_thread(thread.id)
          }

          thread.is_retired = not thread.is_retired
        }
      }

      due = threads.filter(it => it.days > 180 and not it.is_retired).map(it => copy it.id)
      expect admin.send(Server.desk.overview()).aging.threads.map(it => copy it.id) == due
      for thread in threads {
        expect admin.send(Server.threads.page(thread.id)).is_aging == due.has(thread.id)
      }
    }
  })
}

test "a new forum tells staff how to begin" with test_tabs {
  play(() => {
    tab = signed_in("admin").open_tab("/")
    expect tab.is_visible("Getting the forum going")
    _ = asked(hire("ann", 12), "Where do I park?")
    tab.reload()
    expect not tab.is_visible("Getting the forum going")
  })
}
