// The staff's chart, and the threads behind any one of its days.
import widgets/tooltips
import ../../share/days { Day }
import ../../share/limits { max_sources }
import ../../share/topics { Topic }
import ../../src/confusion { Bar, Chart, LastDay, Scope, Source }
import ./bar_chart { BarChart, Legend }
import ./shell { Shell }
import ./thread_list { ThreadCard, Threads }
import ./topic_select { TopicSelect }

const spans: [LastDay] = [30, 60, 90, 365]

view ConfusionScreen(
  edit last_day: LastDay = 30,
  edit topic: Topic? = none,
  edit skips_retired: Bool = false,
  edit day: Day? = none,
) at "/confusion" in Shell {
  live chart = await Server.confusion.chart(
    Scope { last_day: @last_day, topic: @topic, skips_retired: @skips_retired },
    @day,
  )

  <title>"When confusion peaks"</title>
  <header>
    <hgroup>
      <h1>"When confusion peaks"</h1>
      <p>
        "A question counts on its writer's day, and a mark on the day that its reader had reached."
      </p>
    </hgroup>
  </header>
  <div class="filters">
    <div class="segmented" role="group" aria-label="Days shown">
      for span in spans {
        <button
          aria-pressed={span == @last_day}
          on.click={
            @last_day = span
            @day = none
          }
        >
          "{span} days"
        </button>
      }
    </div>
    <TopicSelect topic={edit @topic}/>
    <label><input type="checkbox" checked={edit @skips_retired}/>"Leave out retired threads"</label>
  </div>
  <div class="card stack">
    <div class="row">
      <Legend bars={@chart.bars}/>
      if bar_chart.total(@chart.later) > 0 {
        <span class="end muted">"After day {@last_day}: {bar_chart.counts(@chart.later)}"</span>
      }
    </div>
    <BarChart bars={@chart.bars} open_day={@chart.open_day} on.open={@day = value}/>
  </div>
  if @chart.open_day is some(open_day) {
    <div class="with-aside">
      <Sources day={open_day} sources={@chart.sources}/>
      <Peaks chart={@chart} on.open={@day = value}/>
    </div>
  } else {
    <p class="empty">"Nothing has been asked or marked on these days yet."</p>
  }
  <tooltips.Tooltips/>
}

view Sources(day: Day, sources: [Source]) {
  <section id="sources" class="stack">
    <h2>
      if day == 0 {
        "What puzzled people before they started"
      } else {
        "What puzzled people on day {day}"
      }
    </h2>
    if sources.is_empty() {
      <p class="empty">"Nothing was asked or marked on this day."</p>
    }
    <Threads>
      for source in sources key source.thread.id {
        <ThreadCard thread={source.thread} note={share_of(source)}/>
      }
    </Threads>
    if sources.size == max_sources {
      <p class="muted">"These are the {max_sources} threads that add most to this day."</p>
    }
  </section>
}

fn share_of(source: Source) -> Text {
  marks = source.marks.with_noun("mark", "marks")
  if source.questions == 0 { return "{marks} on this day" }
  asked = if source.questions == 1 { "Asked" } else { "Asked {source.questions} times" }
  if source.marks == 0 { "{asked} on this day" } else { "{asked} on this day, with {marks}" }
}

view Peaks(chart: Chart, on.open: Day) {
  <aside class="card stack">
    <h2>"Highest peaks"</h2>
    <ol class="peaks">
      for peak in chart.peaks {
        <li>
          <button
            class="plain"
            aria-pressed={chart.open_day == peak.day}
            on.click={on.open(peak.day)}
          >
            <span class="name">
              <strong>{days.label(peak.day)}</strong>
              <small class="muted">{bar_chart.counts(peak)}</small>
            </span>
            <span class="total">"{bar_chart.total(peak)}"</span>
          </button>
        </li>
      }
    </ol>
  </aside>
}
