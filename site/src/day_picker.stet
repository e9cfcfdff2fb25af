// A calendar of days since starting, shaded by how many questions each has.
import icons { Icon }
import ../../share/days { Day }
import ../../src/browse { DayCount }

const days_per_sheet = 56

pub view DayPicker(counts: [DayCount], from: Day?, to: Day?, own_day: Day?, on.pick: Day) {
  var sheet = (max(1, from else own_day else 1) - 1) / days_per_sheet
  live first = @sheet * days_per_sheet + 1
  live last = min(@first + days_per_sheet - 1, days.max_day)
  live count_on = Map.of(counts, it => (it.day, it.count))
  live highest = counts.map(it => it.count).max() else 1

  <aside class="card stack">
    <div class="row">
      <h2>"Days {@first} to {@last}"</h2>
      <button
        class="ghost icon small end"
        aria-label="Earlier days"
        disabled={@sheet == 0}
        on.click={@sheet -= 1}
      >
        <Icon name={icons.chevron_left}/>
      </button>
      <button
        class="ghost icon small"
        aria-label="Later days"
        disabled={counts.all(it => it.day <= @last)}
        on.click={@sheet += 1}
      >
        <Icon name={icons.chevron_right}/>
      </button>
    </div>
    <div class="days">
      for day in (if @sheet == 0 { 0 } else { @first })..=@last {
        count = @count_on.get(day) else 0
        <button
          class="plain shade-{(count * 3).ceil_div(@highest)}"
          class.busy={count > 0}
          class.today={own_day == day}
          class.before={day == 0}
          aria-label="{days.label(day)}, {count.with_noun("question", "questions")}"
          aria-pressed={from is some(low) and to is some(high) and low <= day <= high}
          on.click={on.pick(day)}
        >
          if day == 0 { "Before day 1" } else { "{day}" }
        </button>
      }
    </div>
    <small class="muted">
      "A deeper shade has more questions."
      if own_day is some(day) and day <= @last and (day >= @first or @sheet == 0) {
        " Your day has a ring."
      }
    </small>
  </aside>
}
