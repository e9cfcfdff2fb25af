// A bar for each day, with its marks stacked on its questions.
import ../../share/days { Day }
import ../../src/confusion { Bar }

const gridlines = 4

pub fn total(bar: Bar) -> Int { bar.questions + bar.marks }

pub fn counts(bar: Bar) -> Text {
  "{bar.questions.with_noun("question", "questions")}, {bar.marks.with_noun("mark", "marks")}"
}

// The least round number for which the gridlines reach the highest bar.
fn gridline_step(highest: Int) -> Int {
  var power = 1
  loop {
    for multiple in [1, 2, 3, 5] {
      if multiple * power * gridlines >= highest { return multiple * power }
    }

    power *= 10
  }
}

expect [0, 4, 5, 20, 21, 999].map(highest => gridline_step(highest)) == [1, 1, 2, 5, 10, 300]

pub view BarChart(bars: [Bar], open_day: Day?, on.open: Day) {
  live step = gridline_step(bars.map(bar => total(bar)).max() else 0)
  live days_per_label = if bars.size <= 31 { 5 } else if bars.size <= 91 { 10 } else { 60 }

  <div class="chart">
    <div class="y-axis" aria-hidden="true">
      for line in reverse 0..=gridlines { <span>"{line * @step}"</span> }
    </div>
    <div class="plot" role="group" aria-label="Questions and marks by day">
      for bar in bars {
        <div class="slot">
          if total(bar) > 0 {
            <Column
              bar={bar}
              top={@step * gridlines}
              is_open={open_day == bar.day}
              on.click={on.open(bar.day)}
            />
          }
          if bar.day % @days_per_label == 0 or open_day == bar.day {
            <span class="x-label" class.open={open_day == bar.day} aria-hidden="true">
              if bar.day == 0 { "Before" } else { "{bar.day}" }
            </span>
          }
        </div>
      }
    </div>
    <span class="x-title">"Days since starting"</span>
  </div>
}

view Column(bar: Bar, top: Int, is_open: Bool, on.click) {
  live description = "{days.label(bar.day)}: {counts(bar)}"

  <button class="bar plain" aria-pressed={is_open} data-tip={@description} on.click={on.click()}>
    <span class="sr-only">{@description}</span>
    <span class="marks" style.height="{F64(bar.marks) * 100.0 / F64(top)}%"></span>
    <span class="questions" style.height="{F64(bar.questions) * 100.0 / F64(top)}%"></span>
  </button>
}

pub view Legend(bars: [Bar]) {
  <ul class="legend">
    <li>
      <span class="swatch questions"></span>
      "{bars.sum(bar => bar.questions).with_noun("question", "questions")} asked"
    </li>
    <li>
      <span class="swatch marks"></span>
      "{bars.sum(bar => bar.marks).with_noun("mark", "marks")} of “I wondered this too”"
    </li>
  </ul>
}
