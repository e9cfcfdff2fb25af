// The rules that every change has to keep, whichever mutation, job or sign-up made it. A change
// that breaks one saves nothing. A rule with a `proved require` is also proved for every mutation.
part of state

pub State is saved_state.Stored {
  keeps_members = true
  keeps_jobs = true
  staff_role = Role.staff.rank()  // The lowest rank for an export that takes `Staff`.

  fn rules(before: State, after: State, edit tx: Tx) {
    // A new table won't compile until it's listed here.
    State { time_zone, names, start_dates } = after
    is_staff = tx.role >= Role.staff.rank()

    only_own_name = names.all_changes(before.names, (id, _, _) => id == tx.user_id)
    tx.guard_rule("only staff can set someone else's name", only_own_name or is_staff)

    tx.guard_rule("only staff can change the time zone", time_zone == before.time_zone or is_staff)

    staff_set_dates = start_dates.all_changes(before.start_dates, (_, _, _) => is_staff)
    kept_dates = tx.keeps_rule("only orientation staff can change a start date", staff_set_dates)
    proved require kept_dates
  }
}
