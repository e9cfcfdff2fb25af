// Which day everything belongs to.
//
// No day is ever saved. A row keeps the date that it was made on, and its day is worked out from
// its owner's start date whenever it's read. So one write refiles all that a person has done, and
// there's no second copy to fall behind.
part of state

fn zone_named(name: Str) -> Zone { tzdata.load(name) else panic("only a known zone is saved") }

fn date_in(time_zone: Str, moment: Moment) -> Date { zone_named(time_zone).to_local(moment).date }

// The date on the company's calendar.
pub fn State.date_at(self, moment: Moment) -> Date { date_in(@time_zone, moment) }

pub fn State.next_midnight(self, now: Moment) -> Moment {
  tomorrow = @date_at(now).plus_days(1) else panic("the calendar runs to the year 9999")
  zone_named(@time_zone).start_of_day(tomorrow)
}

// The start date of someone who has asked or marked something.
fn State.filing_date(self, person_id: Str) -> StartDate {
  @start_dates.get(person_id) else panic("an invariant gives each row a start date")
}

fn State.thread_day(self, thread: Thread) -> Day {
  days.day_on(@filing_date(thread.asker_id), thread.asked_on)
}

// A mark goes by its reader's start date, and has nothing to do with its thread's day.
fn State.mark_day(self, reader_id: Str, mark: Mark) -> Day {
  days.day_on(@filing_date(reader_id), mark.made_on)
}

// Staff can reply without a start date.
fn State.reply_day(self, reply: Reply) -> Day? {
  written_on = reply.written_on else @date_at(reply.written_at)
  days.day_on(try @start_dates.get(reply.author_id), written_on)
}

fn State.question_count(self, person_id: Str) -> Int {
  @threads.count_by(it => it.asker, person_id)
}

fn State.has_filed(self, person_id: Str) -> Bool {
  @question_count(person_id) > 0 or @marks.count_by(it => it.reader, person_id) > 0
}

pub fn State.set_start_date(edit self, person_id: Str, start_date: StartDate) {
  // Every question and mark of theirs is then filed by the new date, and nobody else's moves.
  claim every id: Text {
    if @threads.row(id) is some(thread) and thread.asker_id == person_id {
      @filed_day(id) == days.day_on(start_date, thread.asked_on)
    }
  }

  claim every id: Text {
    if @marks.row((id, person_id)) is some(mark) {
      @charted_day(id, person_id) == days.day_on(start_date, mark.made_on)
    }
  }

  claim @start_dates.differs_only_at(old @start_dates, person_id)
  claim identical(@threads, old @threads) and identical(@marks, old @marks)

  @start_dates.put(person_id, start_date)
}

// For an account that's being deleted. The date stays if anything is filed by it.
pub fn State.forget_start_date(edit self, person_id: Str) {
  if not @has_filed(person_id) { @start_dates.remove(person_id) }
}
