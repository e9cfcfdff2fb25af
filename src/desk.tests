import test_tabs { css }
import server/scenarios { move_clock }
import ../share/days { date }
import ./account { joined, signed_in }
import ./curation { pin, retire_thread }
import ./date_requests
import ./main { play }
import ./marks { mark }
import ./replies { replied }
import ./start_dates { hire }
import ./threads { asked, unnamed }

with scenarios

test "staff land on a desk that sorts threads by what they need" with test_tabs {
  play(() => {
    (ann, bo) = (hire("ann", 12), hire("bo", 3))
    _ = (asked(ann, "First"), asked(ann, "Second"), replied(bo, asked(ann, "Discussed"), "Maybe."))
    mark(bo, asked(ann, "Popular"))
    pin(replied(bo, asked(ann, "Settled"), "Yes."))
    retire_thread(asked(ann, "Retired"))
    joined("cy").send(Server.date_requests.send(date("2027-03-01"), ""))

    tab = signed_in("admin").open_tab("/")
    expect tab.address() == "/desk" and tab.is_visible("1 start date is waiting to be confirmed.")
    expect tab.texts(css("[role=tab] .badge")) == ["3", "1", "0"]
    expect tab.texts(css(".title")) == ["Popular", "First", "Second"]
    tab.click(css("[role=tab]:nth-of-type(2)"))
    expect tab.texts(css(".title")) == ["Discussed"]
    expect ann.send(Server.desk.overview()) fails e and e.kind is :forbidden
  })
}

test "a thread comes up for checking after 180 days, even if its date is hidden from hires" {
  play(() => {
    ann = hire("ann", 12)
    _ = (asked(ann, "Where do I park?"), ann.send(Server.threads.ask(unnamed("Am I lost?"))))
    move_clock(24h * 180)
    expect signed_in("admin").send(Server.desk.overview()).aging.total == 0
    move_clock(24h)
    expect signed_in("admin").send(Server.desk.overview()).aging.total == 2
  })
}

test "a new forum tells staff how to begin" with test_tabs {
  play(() => {
    tab = signed_in("admin").open_tab("/")
    expect tab.is_visible("Getting the forum going")
    _ = asked(hire("ann", 12), "Where do I park?")
    tab.reload()
    expect not tab.is_visible("Getting the forum going")
  })
}
