// Who may see and do what. Queries and mutations get their rows from these functions, and don't
// test the caller themselves.
part of state

// ## Start dates

// None until staff have given them one.
pub fn State.own_start_date(self, user: User) -> StartDate? { @start_dates.get(user.id) }

pub fn State.start_date_of(self, _staff: backend.Staff, person_id: Str) -> StartDate? {
  @start_dates.get(person_id)
}
