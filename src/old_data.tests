// Starts the server on what was saved before threads could be taken down, found still right or
// merged.
import time { Date }
import server/rules
import server/saved_state
import server/scenarios
import server/store
import ../share/days { StartDate, date }
import ./browse { Filter }
import ./desk
import ./helpers { asked, charted, hire, merge_into, question, signed_in, summary_for }
import ./main { play_after }
import ./state { Question }
import ./threads

data OldRetirement { retired_on: Date, reason: Text }

data OldThread {
  asker_id: Text,
  asked_on: Date,
  question: Question,
  is_edited: Bool = false,
  retirement: OldRetirement? = none,
  asked_at: Moment? = none,
}

data OldReply {
  author_id: Text,
  written_at: Moment,
  is_from_staff: Bool,
  text: Text,
  is_edited: Bool = false,
  is_pinned: Bool = false,
  written_on: Date? = none,
}

data OldMark { made_on: Date }

type OldState {
  start_dates: store.Table<Text, StartDate> = store.Table(),
  threads: store.Table<Text, OldThread> = store.Table(),
  replies: store.Table<(Text, Text), OldReply> = store.Table(),
  marks: store.Table<(Text, Text), OldMark> = store.Table(),
}

OldState is store.Tables {
  threads as store.keys_at_version(2)
  replies as store.keys_at_version(3)
  marks as store.keys_at_version(2)
}

OldState is saved_state.Stored {
  fn rules(_before: OldState, _after: OldState, edit _tx: saved_state.Tx) {}
}

// Each of two threads has a reply, a pinned answer and a mark, and the one on parking is retired.
fn save_old_data() {
  database = saved_state.Database<OldState>.new()
  with saved_state.Store = database.open() {
    database.change(rules.no_caller(), (db, tx) => {
      for id in ["ann", "bo"] { db.start_dates.put(id, date("2026-06-01")) }
      asked_on = date("2026-06-12")
      moved = OldRetirement { retired_on: date("2026-07-01"), reason: "We've moved." }
      for (id, retirement) in [("payday", none), ("parking", some(moved))] {
        asked_at = asked_on.start_of_day()
        db.threads.put(id, OldThread {
          asker_id: "ann",
          asked_on,
          asked_at,
          question: question(id),
          retirement,
        })

        for (text, is_pinned) in [("Maybe.", false), ("Yes.", true)] {
          db.replies.put((id, text), OldReply {
            author_id: "bo",
            written_at: asked_at,
            written_on: asked_on,
            is_from_staff: false,
            text,
            is_pinned,
          })
        }

        db.marks.put((id, "bo"), OldMark { made_on: date("2026-06-14") })
      }
    })
  }
}

test "old threads, replies, pins, marks and retirements are as they were, and nothing is down"
    with scenarios {
  play_after(save_old_data, () => {
    cy = hire("cy", 12)
    for (id, filter) in [("payday", Filter {}), ("parking", Filter { status: :retired })] {
      expect cy.send(Server.browse.list(filter, 1)).threads.map(it => it.id[..]) == [id]
      page = cy.send(Server.threads.page(id))
      expect page.question == question(id) and page.summary.mark_count == 1
      expect page.replies.map(it => (it.text[..], it.is_pinned))
        == [("Yes.", true), ("Maybe.", false)]
    }

    expect cy.send(Server.threads.page("parking")).summary.retirement is some(it)
      and it.retired_on == date("2026-07-01")
      and it.reason == "We've moved."
      and not it.is_taken_down
    expect charted() == [(12, 2, 0), (14, 0, 2)]
    expect signed_in("admin").send(Server.desk.overview()).aging.threads.map(it => it.id[..])
      == ["payday"]
  })
}

test "an old thread can be merged, and its mark counts toward a new one" with scenarios {
  play_after(save_old_data, () => {
    cy = hire("cy", 5)
    main = asked(cy, "When is payday?")
    merge_into("payday", main)
    expect summary_for(cy, main).mark_count == 1
    expect charted(skips_retired: true) == [(5, 1, 0), (12, 1, 0), (14, 0, 1)]
  })
}
