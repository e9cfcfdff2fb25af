import ../../share/days { Day }

// A day, drawn as a leaf from a tear-off calendar. The class `large` makes it a heading's size.
pub view DayLeaf(day: Day, ...span) {
  <span
    class="leaf"
    class.wordy={day == 0 or day >= 1_000}
    role="img"
    aria-label={days.label(day)}
    ...
  >
    <span class="band">
      if day == 0 { "Before" } else { "Day" }
    </span>
    <span class="figure">
      if day == 0 { "day 1" } else { "{day}" }
    </span>
  </span>
}
