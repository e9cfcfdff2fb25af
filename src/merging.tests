import tasks
import server/scenarios
import ./account { signed_in }
import ./curation { restoring, retire_thread, take_thread_down }
import ./main { play }
import ./marks { mark }
import ./people { invited }
import ./replies { replied, rewording }
import ./start_dates { hire }
import ./threads { asked, revise, seen_question, summary_for }

with scenarios

// The call that staff would make if they confirmed now.
pub fn merging_call(id: Str, main_id: Str) -> calls.ExportCall<()> {
  staff = signed_in("admin")
  (duplicate, main) = (seen_question(staff, id).value, seen_question(staff, main_id).value)
  Server.merging.merge(Seen.of(SeenMerge { duplicate, main }))
}

pub fn merge_into(id: Str, main_id: Str) { signed_in("admin").send(merging_call(id, main_id)) }

fn separating(id: Str) -> calls.ExportCall<()> {
  Server.merging.separate(Seen.of(SeenDuplicate { id, main_id: main_id_of(id) else "" }))
}

pub fn separate_thread(id: Str) { signed_in("admin").send(separating(id)) }

fn main_id_of(id: Str) -> Text? { summary_for(signed_in("admin"), id).main_id }

test "a merge brings along the first thread's duplicates, and each is separated alone" {
  play(() => {
    ann = hire("ann", 12)
    (anns, fays, guss) =
      (asked(ann, "Payday?"), asked(hire("fay", 13), "Pay?"), asked(hire("gus", 11), "Wages?"))
    merge_into(guss, fays)
    late = separating(guss)
    merge_into(fays, anns)
    expect [anns, fays, guss].map(id => main_id_of(id)) == [none, some(anns), some(anns)]
    expect signed_in("admin").send(late) fails e and e.code == "changed_elsewhere"

    separate_thread(fays)
    expect [anns, fays, guss].map(id => main_id_of(id)) == [none, none, some(anns)]
    expect separate_thread(fays) fails e and e.message.contains("already been separated")
    _ = replied(ann, fays, "It's open again.")
  })
}

test "a duplicate is frozen, and its main thread can't be reworded or deleted" {
  play(() => {
    (ann, gus, cy, admin) = (hire("ann", 12), hire("gus", 11), hire("cy", 5), signed_in("admin"))
    (anns, guss) = (asked(ann, "Payday?"), asked(gus, "Wages?"))
    reply = replied(cy, guss, "Ask payroll.")
    mark(cy, guss)
    merge_into(guss, anns)

    expect revise(ann, anns, it => { it.title = "Parking?" }) fails e
      and e.message.contains("merged")
    expect ann.send(Server.threads.delete(seen_question(ann, anns))) fails e
      and e.message.contains("merged")
    revise(ann, anns, it => { it.topic = :pay })

    for anyone in [ann, copy gus, copy cy, admin] {
      expect replied(anyone, guss, "Hello?") fails e and e.message.contains("merged")
      expect mark(anyone, guss) fails e and e.message.contains("merged")
    }

    expect cy.send(rewording(reply)) fails e and e.message.contains("merged")
    cy.send(Server.replies.delete(Seen.of(reply)))
    expect revise(gus, guss, it => { it.topic = :pay }) fails e and e.message.contains("merged")
    expect gus.send(Server.threads.delete(seen_question(gus, guss))) fails e
      and e.message.contains("merged")
    revise(gus, guss, it => { it.hides_name = true })
  })
}

test "a merge is refused to hires, and for one thread, a retired one or a duplicate" {
  play(() => {
    (ann, admin) = (hire("ann", 12), signed_in("admin"))
    ids = ["Main", "Duplicate", "Retired", "Other"].map(title => asked(ann, title))
    [main, duplicate, retired, other] = ids else panic("there are four")
    merge_into(duplicate, main)
    retire_thread(retired)
    before = ids.map(id => admin.send(Server.threads.page(id)))

    expect ann.send(merging_call(other, main)) fails e and e.kind is :forbidden
    expect ann.send(separating(duplicate)) fails e and e.kind is :forbidden
    expect merge_into(other, other) fails e and e.message.contains("itself")
    expect merge_into(other, retired) fails e and e.message.contains("retired")
    expect merge_into(retired, other) fails e and e.message.contains("retired")
    expect merge_into(other, duplicate) fails e and e.message.contains("merged")
    expect merge_into(duplicate, other) fails e and e.message.contains("merged")
    expect retire_thread(duplicate) fails e and e.message.contains("merged")
    expect ids.map(id => admin.send(Server.threads.page(id))) == before
  })
}

test "a merge is refused if either question has been reworded since staff read it" {
  play(() => {
    ann = hire("ann", 12)
    (first, second) = (asked(ann, "Wages?"), asked(ann, "Payday?"))
    late = merging_call(first, second)
    revise(ann, each(first, second), it => { it.title = "Parking?" })
    expect signed_in("admin").send(late) fails e and e.code == "changed_elsewhere"
    expect main_id_of(first) is none
  })
}

test "of two staff who merge two threads into each other at the same time, just one succeeds" {
  play(() => {
    (ann, staff) = (hire("ann", 12), [signed_in("admin"), invited("olga", :staff).0])
    ids = [asked(ann, "Wages?"), asked(ann, "Payday?")]
    merges = [merging_call(ids[0], ids[1]), merging_call(ids[1], ids[0])]
    simulate(only: [], () => {
      statuses = tasks.map_index(2, turn => staff[turn].post_call(merges[turn]).status())
      winner = statuses.find_where(status => status < 300) else panic("neither succeeded")
      expect statuses[1 - winner] == 403
      expect main_id_of(ids[winner]) == ids[1 - winner] and main_id_of(ids[1 - winner]) is none
    })
  })
}

test "a duplicate is retired and restored with its main thread, and is current once separated" {
  play(() => {
    (ann, admin) = (hire("ann", 12), signed_in("admin"))
    (main, duplicate) = (asked(ann, "Payday?"), asked(ann, "Wages?"))
    merge_into(duplicate, main)
    retire_thread(main)
    expect summary_for(ann, duplicate).retirement?.reason == "We've moved."
    expect admin.send(restoring(duplicate)) fails e and e.message.contains("merged")
    admin.send(restoring(main))
    expect summary_for(ann, duplicate).retirement is none

    retire_thread(main)
    separate_thread(duplicate)
    expect summary_for(ann, duplicate).retirement is none
    expect summary_for(ann, main).retirement is not none
  })
}

test "taking a thread down separates it from the others" {
  play(() => {
    ann = hire("ann", 12)
    (main, first, second, third) =
      (asked(ann, "Payday?"), asked(ann, "Wages?"), asked(ann, "Pay?"), asked(ann, "Salary?"))
    for id in [first, second, third] { merge_into(id, main) }
    take_thread_down(first)
    expect main_id_of(first) is none and main_id_of(second) == main
    take_thread_down(main)
    for id in [second, third] {
      expect main_id_of(id) is none and summary_for(ann, id).retirement is none
    }
  })
}
