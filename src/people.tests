import test_tabs { BrowserTab, css, open_tab }
import server/scenarios { Checkpoint, anonymous, checkpoint }
import ../share/days { date }
import ./account
import ./helpers { hire, id_of, invited, joined, mailed_code, sign_in_by_form, signed_in }
import ./main { play }
import ./reset

test "an admin invites someone as staff, demotes them, and disables them"
    with scenarios, test_tabs {
  play(() => {
    (office, since) = (signed_in("admin").open_tab("/"), checkpoint())
    office.click("People")
    office.click("Invite someone")
    office.type("Their name", "ann")
    office.type("Their email", "ann@example.com")
    office.type("Their role", "Orientation staff")
    office.click("Send invitation")
    anonymous().send(Server.reset.set_password(mailed_code("ann", since), "a-password"))

    ann = signed_in("ann")
    expect ann.send(Server.people.list()).size == 2
    office.click("Manage ann@example.com")
    office.click("Change to Hire")
    expect ann.send(Server.people.list()) fails e and e.kind is :forbidden
    office.click("Manage ann@example.com")
    office.click("Disable account")
    expect ann.send(Server.people.list()) fails e and e.kind is :signed_out
  })
}

// These are the steps under "Trying it" in README.md, all in one tab.
test "two hires accept their invitations, and the later one meets the other's question"
    with scenarios, test_tabs {
  play(() => {
    (tab, since) = (open_tab("/"), checkpoint())
    sign_in_by_form(tab, "admin", "a-password")
    tab.click("People")
    for (name, start_date) in [("Ann", "2027-02-28"), ("Bo", "2027-03-01")] {
      tab.click("Invite someone")
      tab.type("Their name", name)
      tab.type("Their email", "{name.lower_ascii()}@example.com")
      tab.type("Their start date", start_date)
      tab.click("Send invitation")
    }

    accept_invitation(tab, "ann", since)
    tab.click("Ask a question")
    tab.type("Your question", "Where do I park?")
    tab.click("Post question")
    expect tab.attribute(css(".leaf"), "aria-label") == "Day 2"

    accept_invitation(tab, "bo", since)
    expect tab.is_visible("On your first day")
    expect tab.texts(css("#around :is(h2, .title)"))
      == ["What earlier hires asked around day 1", "Where do I park?"]
  })
}

fn accept_invitation(tab: BrowserTab, name: Str, since: Checkpoint) {
  tab.visit("/reset#{mailed_code(name, since)}")
  tab.type("Password", "a-password")
  tab.click("Set password")
  tab.click("Sign in with it")
  sign_in_by_form(tab, name, "a-password")
}

test "staff can't give a role, or change their equals or an admin" with scenarios {
  play(() => {
    ((ann, _), _) = (invited("ann", :staff), invited("bo", :staff))
    inviting = Server.people.invite("cy", "cy@example.com", :staff, none)
    expect ann.send(inviting) fails e and e.kind is :forbidden
    for person in ann.send(Server.people.list()) {
      expect ann.send(Server.people.set_disabled(person.id, true)) fails e and e.kind is :forbidden
    }
  })
}

test "an admin can disable another, even the first, but not themselves" with scenarios {
  play(() => {
    ((ann, ann_id), first) = (invited("ann", :admin), signed_in("admin"))
    ann.send(Server.people.set_disabled(id_of(ann, "admin"), true))
    expect first.send(Server.people.list()) fails e and e.kind is :signed_out
    expect ann.send(Server.people.set_disabled(ann_id, true)) fails e and e.kind is :forbidden
  })
}

test "the list shows each person's status, start date and day" with scenarios, test_tabs {
  play(() => {
    _ = (hire("ann", 12), hire("bo", -3), joined("cy"))
    admin = signed_in("admin")
    _ = admin.send(Server.people.invite("di", "di@example.com", :member, date("2027-03-01")))
    office = admin.open_tab("/people")
    expect office.texts(css("tbody .badge")) == ["Admin", "Hire", "Hire", "Waiting", "Invited"]
    expect office.texts(css("tbody .link"))
      == ["Set a date", "Feb 18, 2027", "Mar 5, 2027", "Set a date", "Mar 1, 2027"]
    expect office.texts(css("tbody :is(td, th):nth-child(4)"))
      == ["", "Day 12", "Before day 1", "", "Day 1"]

    office.click("Manage di@example.com")
    office.click("Withdraw invitation")
    expect office.count(css("tbody tr")) == 4
    expect scenarios.stored_rows().count(row => row.table == "start_dates") == 2
  })
}

test "inviting someone who already has an account doesn't change their start date" with scenarios {
  play(() => {
    ann = hire("ann", 12)
    inviting = Server.people.invite("ann", "ann@example.com", :member, date("2027-03-01"))
    expect signed_in("admin").send(inviting) fails e
      and e.message.contains("already has an account")
    expect ann.send(Server.account.me()).stage?.day == 12
  })
}
