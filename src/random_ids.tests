// Starts the server on what the first release saved, whose ids began with the time.
import test_tabs
import time { Date }
import server/rules
import server/saved_state
import server/scenarios
import server/store
import ../share/days { StartDate, date }
import ./browse { Filter }
import ./helpers { question, signed_in }
import ./main { play_after }
import ./state { Question }
import ./threads

data FirstThread { asker_id: Text, asked_on: Date, question: Question }
data FirstReply { author_id: Text, written_at: Moment, is_from_staff: Bool, text: Text }
data FirstMark { made_on: Date }

type FirstState {
  start_dates: store.Table<Text, StartDate> = store.Table(),
  threads: store.Table<Text, FirstThread> = store.Table(),
  replies: store.Table<(Text, Text), FirstReply> = store.Table(),
  marks: store.Table<(Text, Text), FirstMark> = store.Table(),
}

FirstState is store.Tables

FirstState is saved_state.Stored {
  fn rules(_before: FirstState, _after: FirstState, edit _tx: saved_state.Tx) {}
}

const payday = "0668a13e0e071094d453827a0d66179c"
const parking = "0668a13e0e071111d453827a0d66179c"

fn save_as_first_release() {
  database = saved_state.Database<FirstState>.new()
  with saved_state.Store = database.open() {
    database.change(rules.no_caller(), (db, tx) => {
      for id in ["ann", "bo"] { db.start_dates.put(id, date("2027-02-18")) }
      for (id, title, asked_on) in [
        (payday, "Payday", "2027-02-20"),
        (parking, "Parking", "2027-02-21"),
      ] {
        db.threads.put(id, FirstThread {
          asker_id: "ann",
          asked_on: date(asked_on),
          question: question(title),
        })
      }

      // Without their times, these ids sort the other way.
      for (id, text, written_on) in [
        ("0668a13e0e0720ffffffffffffffffff", "The 25th.", "2027-02-20"),
        ("0668a13e0e0730000000000000000000", "Or the Friday before.", "2027-02-21"),
      ] {
        written_at = date(written_on).start_of_day()
        reply = FirstReply { author_id: "bo", written_at, is_from_staff: false, text }
        db.replies.put((payday, id), reply)
      }

      db.marks.put((payday, "bo"), FirstMark { made_on: date("2027-02-22") })
    })
  }
}

test "an old thread and its replies lose the time from their ids, and keep all else"
    with scenarios, test_tabs {
  play_after(save_as_first_release, () => {
    admin = signed_in("admin")
    listed = admin.send(Server.browse.list(Filter {}, 1)).threads
    expect listed.map(it => (it.id[..], it.day, it.reply_count, it.mark_count))
      == [("94d453827a0d66179c", 3, 2, 1), ("11d453827a0d66179c", 4, 0, 0)]

    replies = admin.send(Server.threads.page(payday)).replies
    expect replies.map(it => (it.id[..], it.author?.day))
      == [("ffffffffffffffffff", some(3)), ("000000000000000000", some(4))]

    tab = admin.open_tab("/questions/{payday}")
    tab.click(test_tabs.in_row("Or the Friday before.", "Pin"))
    tab.click("Pin")
    expect admin.send(Server.threads.page(payday)).summary.pinned_answer == "The 25th."
    tab.type("Your reply", "That's right.")
    tab.click("Post reply")
    expect tab.is_visible("3 replies") and tab.is_visible("Pinned by orientation staff")
  })
}
