// Every thread, lined up by day.
import extra/data_table/pagination { Pagination }
import ../../share/days { Day }
import ../../share/topics { Topic }
import ../../src/account
import ../../src/browse { Filter, Status }
import ./ask_button { AskButton }
import ./day_picker { DayPicker }
import ./searching { TooLongNotice }
import ./shell { Shell }
import ./thread_list { ThreadList }
import ./topic_select { TopicSelect }

table status_label(status: Status) -> Str {
  :current    => "Current"
  :unanswered => "Unanswered"
  :retired    => "Retired"
}

view BrowseScreen(
  edit search: Text = "",
  edit topic: Topic? = none,
  edit status: Status = :current,
  edit from: Day? = none,
  edit to: Day? = none,
  edit page: Int = 1,
) at "/questions" in Shell {
  live me = await Server.account.me()
  live found = await Server.browse.list(
    Filter {
      search: searching.what_fits(@search),
      topic: @topic,
      status: @status,
      from: @from,
      to: @to,
    },
    @page,
  )

  live results = searching.answer_to(@search, some(@found))

  fn pick(day: Day?) { (@from, @to, @page) = (day, day, 1) }

  <title>"All questions"</title>
  <header>
    <hgroup>
      <h1>"All questions"</h1>
      <p>"They're lined up by how many days their writers had been here."</p>
    </hgroup>
    if @me.stage is not none { <AskButton/> }
  </header>
  <search class="filters" on.input={@page = 1}>
    <input
      type="search"
      aria-label="Search"
      placeholder={searching.placeholder}
      value={edit @search}
    />
    <TopicSelect topic={edit @topic}/>
    <select aria-label="Status" value={edit @status}>
      for choice in Status.all {
        <option value={choice.name}>{status_label(choice)}</option>
      }
    </select>
  </search>
  <div class="with-aside">
    <section id="results" class="stack">
      if @results is some(results) {
        <div class="row">
          <h2>"{results.total.with_noun("question", "questions")}{range_label(@from, @to)}"</h2>
          if @from is not none or @to is not none {
            <button class="link end" on.click={pick(none)}>"Show all days"</button>
          }
        </div>
        if results.total == 0 {
          <p class="empty">"No questions match. Try other words, or other days."</p>
        }
        <ThreadList threads={results.threads}/>
        if results.page_count > 1 {
          <Pagination
            page={results.page}
            page_count={results.page_count}
            on.change={
              @page = value
              Window.scroll_to("results")
            }
          />
        }
      }
      <TooLongNotice search={@search}/>
    </section>
    <DayPicker
      counts={@results?.calendar else []}
      from={@from}
      to={@to}
      own_day={@me.stage?.day}
      on.pick={pick(value)}
    />
  </div>
}

fn range_label(from: Day?, to: Day?) -> Text {
  match (from else 0, to) {
    (0, none) => ""
    (first, none) => " from day {first} on"
    (0, some(0)) => " from before day 1"
    (0, some(last)) => " up to day {last}"
    (first, some(last)) if first == last => " from day {first}"
    (first, some(last)) => " from days {first} to {last}"
  }
}
