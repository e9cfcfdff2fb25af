// Which day everything belongs to.
part of state

pub fn State.set_start_date(edit self, person_id: Str, start_date: StartDate) {
  @start_dates.put(person_id, start_date)
}

pub fn State.forget_start_date(edit self, person_id: Str) { @start_dates.remove(person_id) }
