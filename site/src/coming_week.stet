// The next seven days, each with the questions that were most often wondered on it.
import locale
import time { Date }
import ../../share/days
import ../../src/front_page { ComingDay }

pub view ComingWeek(week: [ComingDay], today: Date) {
  <ol class="week">
    for coming in week {
      <li class.quiet={coming.shelf.total == 0}>
        <p class="heading">
          <strong>{days.label(coming.day)}</strong>
          <span class="when">{date_label(coming.date, today)}</span>
        </p>
        for thread in coming.shelf.threads {
          <a class="title" href="/questions/{thread.id}">{thread.title}</a>
        }
        left_out = coming.shelf.total - coming.shelf.threads.size
        if left_out > 0 {
          <a class="more" href="/questions?from={coming.day}&to={coming.day}">"{left_out} more"</a>
        }
      </li>
    }
  </ol>
}

fn date_label(date: Date, today: Date) -> Text {
  if time.days_between(today, date) == 1 { return "Tomorrow" }
  "{locale.weekday_name(date.weekday(), short: true)}, {locale.date(date, :month_and_day)}"
}
