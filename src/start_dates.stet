// Start dates, which only orientation staff can set.
import calls { Edit }
import server/backend { Staff, Tx }
import ../share/days { StartDate }
import ./date_requests
import ./state { State }

// The Edit keeps one member of staff from undoing another's correction without seeing it.
export mutation set(
  staff: Staff,
  edit db: State,
  edit tx: Tx,
  person_id: Text,
  start_date: Edit<StartDate?>,
) -> StartDate? {
  // Staff can give anyone who has an account any date, unless their screen is out of date.
  claim succeeds
    == ((old tx).members.get(person_id) is not none
      and start_date.over((old db).saved_start_date(person_id)) returns some(_))
  claim if succeeds {
    start_date.over((old db).saved_start_date(person_id)) returns chosen
      and result == chosen
      and db.saved_start_date(person_id) == chosen
  }

  claim every id: Text {
    id == person_id or db.saved_start_date(id) == (old db).saved_start_date(id)
  }

  if tx.members.get(person_id) is none { fail calls.not_found("That account has been deleted.") }
  chosen = start_date.over(db.start_date_of(staff, person_id))
    else fail calls.invalid("Enter a start date.")
  date_requests.close_if_answered(edit db, staff, person_id, chosen)
  db.set_start_date(person_id, chosen)
  chosen
}
