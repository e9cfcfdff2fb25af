pub fn date(text: Str) -> Date { Date.parse(text) else panic("{text} isn't a date") }

test "the start date is day 1, and all the time before it is day 0" {
  start = date("2027-03-01")
  expect day_on(start, start) == 1
  expect day_on(start, date("2027-03-12")) == 12
  expect day_on(start, date(each("2027-02-28", "1999-01-01"))) == 0
}

test "days are counted across a new year and a leap day" {
  expect day_on(date("2027-12-31"), date("2028-03-01")) == 62
}

expect [1, 12, 20].map(n => ordinal(n)) == ["first", "twelfth", "twentieth"]

expect [21, 42, 63, 90, 111, 1_001].map(n => ordinal(n))
  == ["21st", "42nd", "63rd", "90th", "111th", "1,001st"]

test on_days {
  [5]        => "on day 5"
  [5, 3, 5]  => "on days 3 and 5"
  [12, 3, 5] => "on days 3, 5 and 12"
  [0, 0]     => "before day 1"
  [5, 0, 3]  => "before day 1 and on days 3 and 5"
}
