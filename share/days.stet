// How days are counted and named. A person's start date is their day 1, and weekends count.
import time { Date }

pub const max_day = 4_000_000

// Day 0 stands for all of the time before someone starts.
pub type Day = Int where 0 <= it <= max_day

// The limits catch a year that was mistyped, such as 2207.
pub type StartDate = Date where 1950 <= it.year <= 2100, "Enter a date from 1950 to 2100."

// The day that someone who starts on `start` has reached on `date`.
pub fn day_on(start: Date, date: Date) -> Day {
  claim (result == 0) == (date.day_number() < start.day_number())
  claim if result > 0 { start.day_number() + result - 1 == date.day_number() }

  max(0, date.day_number() - start.day_number() + 1)
}

// Nobody's day goes backward as time passes, so nothing is filed under a day they haven't reached.
pub proof fn days_only_advance(start: Date, earlier: Date, later: Date) {
  claim if earlier.day_number() <= later.day_number() {
    day_on(start, earlier) <= day_on(start, later)
  }
}

// The date of that day, for someone who starts on `start`.
pub fn date_of(start: Date, day: Day) -> Date {
  claim day_on(start, result) == day

  start.plus_days(day - 1) else panic("the calendar runs to the year 9999")
}

// How many days either side of a day count as around it.
pub const nearby = 2

// As in "Day 12".
pub fn label(day: Day) -> Text {
  if day == 0 { "Before day 1" } else { "Day {day}" }
}

// As in "on your day 12".
pub fn on_your(day: Day) -> Text {
  if day == 0 { "before your first day" } else { "on your day {day}" }
}

// As in "on days 3 and 5". Each day is named once, lowest first, and there has to be one.
pub fn on_days(reached: [Day]) -> Text {
  numbers = Set.of(reached.filter(day => day > 0).sorted()).map(day => "{day}")
  last = numbers.last() else return "before day 1"
  others = numbers[..numbers.size - 1]
  named = if others.is_empty() { "on day {last}" } else { "on days {others.join(", ")} and {last}" }
  if reached.has(0) { "before day 1 and {named}" } else { named }
}

const ordinals: [Str] = [
  "first", "second", "third", "fourth", "fifth", "sixth", "seventh", "eighth", "ninth", "tenth",
  "eleventh", "twelfth", "thirteenth", "fourteenth", "fifteenth", "sixteenth", "seventeenth",
  "eighteenth", "nineteenth", "twentieth",
]

// As in "twelfth", or "42nd" once the words would get long.
pub fn ordinal(number: Int) -> Text {
  if ordinals.get(number - 1) is some(word) { return word }
  suffix = match (number % 100, number % 10) {
    (11..=13, _) => "th"
    (_, 1) => "st"
    (_, 2) => "nd"
    (_, 3) => "rd"
    else => "th"
  }

  "{number.with_commas()}{suffix}"
}
