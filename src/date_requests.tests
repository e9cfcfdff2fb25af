import test_tabs { css }
import server/scenarios { TestClient, becomes_true }
import ../share/days { date }
import ./account
import ./helpers { asked, hire, id_of, joined, set_date, signed_in, summary_for }
import ./main { play }
import ./people

with scenarios

fn first_proposal(staff: TestClient) -> Seen<Proposal> {
  Seen.of(staff.send(Server.date_requests.open())[0].proposal)
}

test "someone who has joined says when they start, and staff let them in" with test_tabs {
  play(() => {
    tab = joined("ann").open_tab("/")
    tab.type("Your start date", "2027-02-22")
    tab.click("Send to orientation staff")
    expect tab.has_text(css("main"), "You asked for Feb 22, 2027")

    office = signed_in("admin").open_tab("/people")
    expect office.has_text(css("#requests"), "ann@example.com has joined, and gives Feb 22, 2027")
    office.click("Approve ann's request")
    expect office.count(css("#requests")) == 0
    expect becomes_true(15s, () => tab.is_visible("On your eighth day"))
  })
}

test "a correction changes nothing until staff approve it, and then refiles" with test_tabs {
  play(() => {
    ann = hire("ann", 12)
    (id, tab) = (asked(ann, "When is payday?"), ann.open_tab("/account"))
    tab.type("The right date", "2027-02-25")
    tab.type("Note for staff", "My visa was late.")
    tab.click("Send to orientation staff")
    expect summary_for(ann, id).day == 12

    office = signed_in("admin").open_tab("/people")
    expect office.has_text(css("#requests"), "from Feb 18, 2027 to Feb 25, 2027")
    expect office.has_text(css("#requests"), "My visa was late.")
    office.click("Approve ann's request")
    expect summary_for(ann, id).day == 5
  })
}

test "a hire is told when their request is declined" with test_tabs {
  play(() => {
    ann = hire("ann", 12)
    ann.send(Server.date_requests.send(date("2027-02-25"), ""))
    office = signed_in("admin").open_tab("/people")
    office.click("Decline ann's request")
    expect office.count(css("#requests")) == 0
    expect ann.open_tab("/account").has_text(css("main"), "didn't accept Feb 25, 2027")
    expect ann.send(Server.account.me()).stage?.day == 12
  })
}

test "only staff approve, and only the date that they saw" {
  play(() => {
    (ann, admin) = (hire("ann", 12), signed_in("admin"))
    ann.send(Server.date_requests.send(date("2027-02-25"), ""))
    approving = Server.date_requests.approve(first_proposal(admin))
    expect ann.send(approving) fails e and e.kind is :forbidden
    ann.send(Server.date_requests.send(date("1999-01-04"), ""))
    expect admin.send(approving) fails e and e.code == "changed_elsewhere"
    admin.send(Server.date_requests.decline(first_proposal(admin)))
    expect admin.send(approving) fails e and e.message == "That request has already been answered."
  })
}

test "setting the requested date by hand closes the request, but another date doesn't" {
  play(() => {
    (ann, admin) = (hire("ann", 12), signed_in("admin"))
    ann.send(Server.date_requests.send(date("2027-02-25"), ""))
    _ = admin.send(set_date(id_of(admin, "ann"), "2027-02-18", "2027-02-19"))
    expect admin.send(Server.date_requests.open()).size == 1
    _ = admin.send(set_date(id_of(admin, "ann"), "2027-02-19", "2027-02-25"))
    expect ann.send(Server.date_requests.mine()) is none
  })
}

test "disabling a stranger's account takes their request off the list" {
  play(() => {
    admin = signed_in("admin")
    joined("mal").send(Server.date_requests.send(date("2027-02-25"), ""))
    admin.send(Server.people.set_disabled(id_of(admin, "mal"), true))
    expect admin.send(Server.date_requests.open()).is_empty()
  })
}
