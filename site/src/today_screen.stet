// The front page.
import locale
import router
import time { Date }
import ../../share/days { Day }
import ../../src/account { Stage }
import ../../src/front_page { FrontPage }
import ../../src/shelf { Shelf }
import ../../src/state { Summary }
import ./ask_button { AskButton }
import ./coming_week { ComingWeek }
import ../../src/date_requests
import ./date_request_forms { DateRequestForm }
import ./day_leaf { DayLeaf }
import ./shell { Shell }
import ./thread_links { ThreadLinks }
import ./thread_list { ThreadList }

view TodayScreen() at "/" in Shell {
  live me = await Server.account.me()
  live front_page = await Server.front_page.mine()
  live request = await Server.date_requests.mine()

  // Staff who have no start date have no day to show.
  task go_to_desk {
    run while @me.is_staff and @me.stage is none

    router.replace("/desk")
  }

  if @me.stage is some(stage) and @front_page is some(page) {
    <Greeting stage={stage} today={@me.today}/>
    <div class="with-aside">
      <div class="stack"><AroundToday page={page} day={stage.day}/></div>
      <aside class="stack">
        <section id="week" class="card stack">
          <h2>
            if stage.day == 0 { "Your first week" } else { "Your coming week" }
          </h2>
          <ComingWeek week={page.week} today={@me.today}/>
        </section>
        if page.unanswered.total > 0 { <Unanswered shelf={page.unanswered}/> }
      </aside>
    </div>
  } else if not @me.is_staff {
    <div class="card stack waiting">
      <h1>"You're nearly in"</h1>
      <p>"The forum opens as soon as orientation staff have confirmed your start date."</p>
      <DateRequestForm label="Your start date" sent={@request}/>
    </div>
  }
}

view Greeting(stage: Stage, today: Date) {
  live days_to_go = time.days_between(today, stage.start_date)

  <header class="greeting">
    <DayLeaf day={stage.day} class="large"/>
    <hgroup>
      <h1>
        match @days_to_go {
          1 => "You start tomorrow"
          count if count > 1 => "You start in {count} days"
          else => "On your {days.ordinal(stage.day)} day"
        }
      </h1>
      <p>{locale.date(today, :full)}</p>
    </hgroup>
    <AskButton/>
  </header>
}

view AroundToday(page: FrontPage, day: Day) {
  <section id="around" class="stack">
    <h2>
      if day == 0 {
        "What earlier hires asked at the very start"
      } else {
        "What earlier hires asked around day {day}"
      }
    </h2>
    if page.around.threads.any(thread => shows_hidden_name(thread, day)) {
      <p class="muted">
        "Questions with hidden names are listed here, no matter when their writers started."
      </p>
    }
    if page.around.total == 0 {
      <p class="empty">
        "No earlier hire asked anything around this day. Whatever you ask will be waiting here for the next person."
      </p>
    } else {
      <ThreadList threads={page.around.threads}/>
    }
  </section>
  if page.alongside.total > 0 {
    <section id="alongside" class="stack">
      <h2>"From people starting alongside you"</h2>
      <ThreadList threads={page.alongside.threads}/>
    </section>
  }
  if is_cut_short(page.around) or is_cut_short(page.alongside) {
    <a href="/questions?from={max(0, day - days.nearby)}&to={day + days.nearby}">
      "See all the questions from these days"
    </a>
  }
}

// A duplicate with a hidden name can bring its main thread here.
fn shows_hidden_name(thread: Summary, today: Day) -> Bool {
  thread.signature is none
    or thread.duplicates.any(it => it.is_name_hidden and (it.day - today).abs() <= days.nearby)
}

fn is_cut_short(shelf: Shelf) -> Bool { shelf.total > shelf.threads.size }

view Unanswered(shelf: Shelf) {
  <section id="unanswered" class="card stack">
    <hgroup>
      <h2>"You've been there"</h2>
      <p>"These are from days that you've passed, and nobody has answered yet."</p>
    </hgroup>
    <ThreadLinks threads={shelf.threads}/>
  </section>
}
