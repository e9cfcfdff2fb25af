// Starts the server on what earlier releases saved.
import test_tabs { in_row }
import time { Date }
import server/rules
import server/saved_state
import server/scenarios
import server/store
import ../share/days { StartDate, date }
import ./browse { Filter }
import ./desk
import ./helpers { asked, charted, hire, merge_into, question, signed_in, summary_for }
import ./main { play_after }
import ./state { Question }
import ./threads

// ## The first release, whose ids began with the time

data FirstThread { asker_id: Text, asked_on: Date, question: Question }
data FirstReply { author_id: Text, written_at: Moment, is_from_staff: Bool, text: Text }
data FirstMark { made_on: Date }

type FirstState {
  start_dates: store.Table<Text, StartDate> = store.Table(),
  threads: store.Table<Text, FirstThread> = store.Table(),
  replies: store.Table<(Text, Text), FirstReply> = store.Table(),
  marks: store.Table<(Text, Text), FirstMark> = store.Table(),
}

FirstState is store.Tables

FirstState is saved_state.Stored {
  fn rules(_before: FirstState, _after: FirstState, edit _tx: saved_state.Tx) {}
}

const payday_id = "0668a13e0e071094d453827a0d66179c"
const parking_id = "0668a13e0e071111d453827a0d66179c"

fn save_as_first_release() {
  database = saved_state.Database<FirstState>.new()
  with saved_state.Store = database.open() {
    database.change(rules.no_caller(), (db, tx) => {
      for id in ["ann", "bo"] { db.start_dates.put(id, date("2027-02-18")) }
      for (id, title, asked_on) in [
        (payday_id, "Payday", "2027-02-20"),
        (parking_id, "Parking", "2027-02-21"),
      ] {
        db.threads.put(id, FirstThread {
          asker_id: "ann",
          asked_on: date(asked_on),
          question: question(title),
        })
      }

      // Without their times, these ids sort the other way.
      for (id, text, written_on) in [
        ("0668a13e0e0720ffffffffffffffffff", "The 25th.", "2027-02-20"),
        ("0668a13e0e0730000000000000000000", "Or the Friday before.", "2027-02-21"),
      ] {
        written_at = date(written_on).start_of_day()
        reply = FirstReply { author_id: "bo", written_at, is_from_staff: false, text }
        db.replies.put((payday_id, id), reply)
      }

      db.marks.put((payday_id, "bo"), FirstMark { made_on: date("2027-02-22") })
    })
  }
}

test "an old thread and its replies lose the time from their ids, and keep all else"
    with scenarios, test_tabs {
  play_after(save_as_first_release, () => {
    admin = signed_in("admin")
    threads = admin.send(Server.browse.list(Filter {}, 1)).threads
    expect threads.map(it => (it.id[..], it.day, it.reply_count, it.mark_count))
      == [("94d453827a0d66179c", 3, 2, 1), ("11d453827a0d66179c", 4, 0, 0)]

    replies = admin.send(Server.threads.page(payday_id)).replies
    expect replies.map(it => (it.id[..], it.author?.day))
      == [("ffffffffffffffffff", some(3)), ("000000000000000000", some(4))]

    tab = admin.open_tab("/questions/{payday_id}")
    tab.click(in_row("Or the Friday before.", "Pin"))
    tab.click("Pin")
    expect admin.send(Server.threads.page(payday_id)).summary.pinned_answer == "The 25th."
    tab.type("Your reply", "That's right.")
    tab.click("Post reply")
    expect tab.is_visible("3 replies") and tab.is_visible("Pinned by orientation staff")
  })
}

// ## Before threads could be taken down, found still right or merged

data OldRetirement { retired_on: Date, reason: Text }

data OldThread {
  asker_id: Text,
  asked_on: Date,
  question: Question,
  is_edited: Bool = false,
  retirement: OldRetirement? = none,
  asked_at: Moment? = none,
}

data OldReply {
  author_id: Text,
  written_at: Moment,
  is_from_staff: Bool,
  text: Text,
  is_edited: Bool = false,
  is_pinned: Bool = false,
  written_on: Date? = none,
}

data OldMark { made_on: Date }

type OldState {
  start_dates: store.Table<Text, StartDate> = store.Table(),
  threads: store.Table<Text, OldThread> = store.Table(),
  replies: store.Table<(Text, Text), OldReply> = store.Table(),
  marks: store.Table<(Text, Text), OldMark> = store.Table(),
}

OldState is store.Tables {
  threads as store.keys_at_version(2)
  replies as store.keys_at_version(3)
  marks as store.keys_at_version(2)
}

OldState is saved_state.Stored {
  fn rules(_before: OldState, _after: OldState, edit _tx: saved_state.Tx) {}
}

// Each of two threads has a reply, a pinned answer and a mark, and the one on parking is retired.
fn save_old_data() {
  database = saved_state.Database<OldState>.new()
  with saved_state.Store = database.open() {
    database.change(rules.no_caller(), (db, tx) => {
      for id in ["ann", "bo"] { db.start_dates.put(id, date("2026-06-01")) }
      asked_on = date("2026-06-12")
      moved = OldRetirement { retired_on: date("2026-07-01"), reason: "We've moved." }
      for (id, retirement) in [("payday", none), ("parking", some(moved))] {
        asked_at = asked_on.start_of_day()
        db.threads.put(id, OldThread {
          asker_id: "ann",
          asked_on,
          asked_at,
          question: question(id),
          retirement,
        })

        for (text, is_pinned) in [("Maybe.", false), ("Yes.", true)] {
          db.replies.put((id, text), OldReply {
            author_id: "bo",
            written_at: asked_at,
            written_on: asked_on,
            is_from_staff: false,
            text,
            is_pinned,
          })
        }

        db.marks.put((id, "bo"), OldMark { made_on: date("2026-06-14") })
      }
    })
  }
}

test "old threads, replies, pins, marks and retirements are as they were, and nothing is down"
    with scenarios {
  play_after(save_old_data, () => {
    cy = hire("cy", 12)
    for (id, filter) in [("payday", Filter {}), ("parking", Filter { status: :retired })] {
      expect cy.send(Server.browse.list(filter, 1)).threads.map(it => it.id[..]) == [id]
      page = cy.send(Server.threads.page(id))
      expect page.question == question(id) and page.summary.mark_count == 1
      expect page.replies.map(it => (it.text[..], it.is_pinned))
        == [("Yes.", true), ("Maybe.", false)]
    }

    expect cy.send(Server.threads.page("parking")).summary.retirement is some(it)
      and it.retired_on == date("2026-07-01")
      and it.reason == "We've moved."
      and not it.is_taken_down
    expect charted() == [(12, 2, 0), (14, 0, 2)]
    expect signed_in("admin").send(Server.desk.overview()).aging.threads.map(it => it.id[..])
      == ["payday"]
  })
}

test "an old thread can be merged, and its mark counts toward a new one" with scenarios {
  play_after(save_old_data, () => {
    cy = hire("cy", 5)
    main = asked(cy, "When is payday?")
    merge_into("payday", main)
    expect summary_for(cy, main).mark_count == 1
    expect charted(skips_retired: true) == [(5, 1, 0), (12, 1, 0), (14, 0, 1)]
  })
}
