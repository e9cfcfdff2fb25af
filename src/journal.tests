import test_tabs { css }
import server/scenarios { wait }
import ./helpers { asked, hire, mark, replied, retire_thread }
import ./main { play }

with scenarios

test "a hire finds what they've asked and marked, and nobody else's" with test_tabs {
  play(() => {
    (ann, bo) = (hire("ann", 12), hire("bo", 3))
    (payday, lunch, _) = (asked(ann, "Payday"), asked(ann, "Lunch"), asked(ann, "Unmarked"))
    _ = replied(ann, asked(bo, "Parking"), "Out back.")
    mark(bo, lunch)
    wait(24h)
    mark(bo, payday)
    mark(ann, asked(bo, "Badge"))
    retire_thread(lunch)

    tab = bo.open_tab("/")
    tab.click("Yours")
    expect tab.texts(css("#asked .title")) == ["Badge", "Parking"]
    expect tab.texts(css("#asked .reply-count")) == ["0 replies", "1 reply"]
    expect tab.texts(css("#marked .title")) == ["Payday", "Lunch"] and tab.is_visible("Retired")
    expect tab.texts(css("#marked .note")) == ["Marked on your day 4", "Marked on your day 3"]
    expect hire("cy", 1).open_tab("/yours").count(css(".empty")) == 2
  })
}
