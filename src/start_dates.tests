import tasks
import test_tabs { css }
import server/scenarios { wait }
import ./account
import ./helpers { asked, hire, id_of, invited, joined, mark, set_date, signed_in, summary_for }
import ./main { play }

with scenarios

test "the front page greets a hire with the day that they've reached" with test_tabs {
  play(() => {
    ann = hire("ann", 12)
    tab = ann.open_tab("/")
    expect tab.texts(css("h1")) == ["On your twelfth day"]
    tab.close()
    wait(24h)
    expect ann.open_tab("/").texts(css("h1")) == ["On your thirteenth day"]
    expect hire("bo", -3).open_tab("/").texts(css("h1")) == ["You start in 3 days"]
  })
}

test "someone who joins by themselves waits until staff give them a start date" with test_tabs {
  play(() => {
    (tab, admin) = (joined("ann").open_tab("/"), signed_in("admin"))
    expect tab.is_visible("You're nearly in")
    _ = admin.send(set_date(id_of(admin, "ann"), none, "2027-03-01"))
    expect scenarios.becomes_true(15s, () => tab.is_visible("On your first day"))
  })
}

test "a hire can't change a start date, not even their own" {
  play(() => {
    ann = hire("ann", 1)
    ann_id = id_of(signed_in("admin"), "ann")
    expect ann.send(set_date(ann_id, "2027-03-01", "2027-01-04")) fails e and e.kind is :forbidden
  })
}

test "a start date isn't overwritten from a screen that's out of date" {
  play(() => {
    ((olga, _), _) = (invited("olga", :staff), hire("ann", 1))
    ann_id = id_of(olga, "ann")
    _ = signed_in("admin").send(set_date(ann_id, "2027-03-01", "2027-02-22"))
    expect olga.send(set_date(ann_id, "2027-03-01", "2027-02-15")) fails e
      and e.code == "changed_elsewhere"
    expect olga.send(set_date("nobody", none, "2027-02-15")) fails e and e.kind is :not_found
  })
}

test "staff correct a start date, and a mistyped year is refused" with test_tabs {
  play(() => {
    (ann, office) = (hire("ann", 1), invited("olga", :staff).0.open_tab("/people"))
    office.click("Start date of ann")
    office.type("Start date", "2207-02-22")
    office.click("Save")
    expect office.is_visible("Enter a date from 1950 to 2100.")
    office.type("Start date", "2027-02-22")
    expect office.is_visible("Today will be their day 8.")
    office.click("Save")
    expect office.is_visible("Feb 22, 2027") and ann.send(Server.account.me()).stage?.day == 8
  })
}

test "a new start date refiles that person's questions and marks, and nobody else's"
    with test_tabs {
  play(() => {
    (ann, bo) = (hire("ann", 12), hire("bo", 3))
    (payday, parking) = (asked(ann, "When is payday?"), asked(bo, "Where do I park?"))
    wait(48h)
    lunch = asked(ann, "When is lunch?")
    mark(ann, parking)
    mark(bo, payday)

    office = signed_in("admin").open_tab("/people")
    office.click("Start date of ann")
    expect office.is_visible("Saving refiles their 2 questions and 1 mark together.")
    office.type("Start date", "2027-02-25")
    office.click("Save")
    expect [payday, lunch, parking].map(id => summary_for(bo, id).day) == [5, 7, 3]
    expect summary_for(ann, parking).my_mark_day == 7 and summary_for(bo, payday).my_mark_day == 5
  })
}

test "a start date that's moved past a question, and then back, loses nothing" {
  play(() => {
    (ann, admin) = (hire("ann", 12), signed_in("admin"))
    (id, ann_id) = (asked(ann, "When is payday?"), id_of(admin, "ann"))
    _ = admin.send(set_date(ann_id, "2027-02-18", "2100-12-31"))
    expect summary_for(ann, id).day == 0
    _ = admin.send(set_date(ann_id, "2100-12-31", "2027-02-18"))
    expect summary_for(ann, id).day == 12
  })
}

test "a question and a mark that race a new start date are both filed by it" {
  play(() => {
    (ann, admin) = (hire("ann", 12), signed_in("admin"))
    (parking, ann_id) = (asked(hire("bo", 3), "Where do I park?"), id_of(admin, "ann"))
    simulate(only: [], () => {
      ids = tasks.map_index(3, i => {
        if i == 0 { return asked(ann, "When is payday?") }
        if i == 1 {
          mark(ann, parking)
        } else {
          _ = admin.send(set_date(ann_id, "2027-02-18", "2027-02-25"))
        }

        ""
      })

      expect summary_for(ann, ids[0]).day == 5 and summary_for(ann, parking).my_mark_day == 5
    })
  })
}

test "a crash or a failing disk never leaves someone half refiled" {
  play(() => {
    (ann, admin) = (hire("ann", 12), signed_in("admin"))
    (payday, parking) = (asked(ann, "When is payday?"), asked(hire("bo", 3), "Where do I park?"))
    mark(ann, parking)
    refiling = set_date(id_of(admin, "ann"), "2027-02-18", "2027-02-25")
    was_confirmed = simulate(() => admin.post_call(refiling)).end == :status(200)
    filed = (summary_for(ann, payday).day, summary_for(ann, parking).my_mark_day)
    expect filed == (5, some(5)) or (filed == (12, some(12)) and not was_confirmed)
  })
}
