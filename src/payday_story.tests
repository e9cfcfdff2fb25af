// The story that scenes about merging and searching start from, in which two hires ask about payday
// in different words.
import server/scenarios { TestClient, kill, start, wait }
import ./helpers {
  asked, hire, id_of, mark, merge_into, pin, replied, set_date, signed_in, summary_for,
}

// On March 1, Ann is on day 12, Bo on day 3, Cy on day 5 and Di on day 20. `main` is Ann's thread,
// and `duplicate` is Bo's, whether or not they've been merged yet.
pub data Payday {
  ann: TestClient,
  bo: TestClient,
  cy: TestClient,
  di: TestClient,
  main: Text,
  duplicate: Text,
}

pub fn Payday.new() -> Payday {
  ann = hire("ann", 12, full_name: "Ann Núñez")
  bo = hire("bo", 3, full_name: "Bo Lindqvist")
  cy = hire("cy", 5, full_name: "Cy Okafor")
  di = hire("di", 20, full_name: "Di Moreau")
  (main, duplicate) = (asked(ann, "When is payday?", :pay), asked(bo, "First salary date?", :work))
  Payday { ann, bo, cy, di, main, duplicate }
}

// Both threads get a reply and some marks. This ends on March 3, with the two still apart.
pub fn discussed_payday() -> Payday {
  (payday, ed) = (Payday(), hire("ed", 20))
  pin(replied(signed_in("admin"), payday.main, "The 25th."))
  _ = replied(payday.di, payday.duplicate, "Ask payroll.")
  mark(payday.cy, payday.duplicate)
  wait(48h)
  for reader in [copy payday.bo, copy payday.cy] { mark(reader, payday.main) }
  for reader in [copy payday.ann, copy payday.di, ed] { mark(reader, payday.duplicate) }
  payday
}

pub fn merged_payday() -> Payday {
  payday = discussed_payday()
  merge_into(payday.duplicate, payday.main)
  payday
}

// Cy's start date moves one day earlier, and Bo's two.
pub fn refile_after_restart() {
  kill()
  start([])
  admin = signed_in("admin")
  _ = admin.send(set_date(id_of(admin, "cy"), "2027-02-25", "2027-02-24"))
  _ = admin.send(set_date(id_of(admin, "bo"), "2027-02-27", "2027-02-25"))
}

// The counts on the main thread and on the duplicate.
pub fn Payday.mark_counts(self) -> (Int, Int) {
  (summary_for(@cy, @main).mark_count, summary_for(@cy, @duplicate).mark_count)
}
