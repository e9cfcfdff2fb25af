// The rules that every change has to keep, whichever mutation, job or sign-up made it. A change
// that breaks one saves nothing. A rule with a `proved require` is also proved for every mutation.
part of state

pub State is saved_state.Stored {
  keeps_members = true
  keeps_jobs = true
  staff_role = Role.staff.rank()  // The lowest rank for an export that takes `Staff`.

  fn rules(before: State, after: State, edit tx: Tx) {
    // A new table won't compile until it's listed here.
    State { time_zone, names, start_dates, threads } = after
    is_staff = tx.role >= Role.staff.rank()

    only_own_name = names.all_changes(before.names, (id, _, _) => id == tx.user_id)
    tx.guard_rule("only staff can set someone else's name", only_own_name or is_staff)

    tx.guard_rule("only staff can change the time zone", time_zone == before.time_zone or is_staff)

    staff_set_dates = start_dates.all_changes(before.start_dates, (_, _, _) => is_staff)
    kept_dates = tx.keeps_rule("only orientation staff can change a start date", staff_set_dates)
    proved require kept_dates

    today = after.date_at(tx.now)
    kept_askers = tx.keeps_rule(
      "a question is asked in your own name, today, and keeps that name and date",
      threads.all_changes(before.threads, (_, was, now) => match (was, now) {
        (none, some(new)) => new.asker_id == tx.user_id and new.asked_on == today
        (some(earlier), some(new)) =>
          new.asker_id == earlier.asker_id and new.asked_on == earlier.asked_on
        (_, none) => true
      }),
    )
    proved require kept_askers
  }

  // These are also tested on the rows that a new release starts with.
  fn invariants(before: State, after: State, edit checks: saved_state.Checks) {
    State { start_dates, threads, .. } = after

    askers_have_dates =
      threads.all_new_values(before.threads, it => it.asker_id, id => start_dates.has(id))
    dates_stay = start_dates.all_changes(before.start_dates, (id, _, now) => {
      now is not none or after.question_count(id) == 0
    })

    kept_days = checks.keeps_rule(
      "everything has a start date to be filed by",
      askers_have_dates and dates_stay,
    )
    proved require kept_days
  }
}
