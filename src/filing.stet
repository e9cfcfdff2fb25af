// Which day everything belongs to.
part of state

fn zone_named(name: Str) -> Zone { tzdata.load(name) else panic("only a known zone is saved") }

fn date_in(time_zone: Str, moment: Moment) -> Date { zone_named(time_zone).to_local(moment).date }

// The date on the company's calendar.
pub fn State.date_at(self, moment: Moment) -> Date { date_in(@time_zone, moment) }

pub fn State.next_midnight(self, now: Moment) -> Moment {
  tomorrow = @date_at(now).plus_days(1) else panic("the calendar runs to the year 9999")
  zone_named(@time_zone).start_of_day(tomorrow)
}

pub fn State.set_start_date(edit self, person_id: Str, start_date: StartDate) {
  @start_dates.put(person_id, start_date)
}

pub fn State.forget_start_date(edit self, person_id: Str) { @start_dates.remove(person_id) }
