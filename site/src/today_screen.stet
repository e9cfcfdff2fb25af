// The front page.
import icons { Icon }
import locale
import time { Date }
import ../../share/days
import ../../src/account { Stage }
import ./day_leaf { DayLeaf }
import ./shell { Shell }

view TodayScreen() at "/" in Shell {
  live me = await Server.account.me()

  if @me.stage is some(stage) {
    <Greeting stage={stage} today={@me.today}/>
  } else {
    <h1>"You're nearly in"</h1>
    <p>"The forum opens as soon as orientation staff have set your start date."</p>
  }
}

view Greeting(stage: Stage, today: Date) {
  live days_to_go = time.days_between(today, stage.start_date)

  <header class="greeting">
    <DayLeaf day={stage.day} class="large"/>
    <hgroup>
      <h1>
        match @days_to_go {
          1 => "You start tomorrow"
          count if count > 1 => "You start in {count} days"
          else => "On your {days.ordinal(stage.day)} day"
        }
      </h1>
      <p>{locale.date(today, :full)}</p>
    </hgroup>
    <a class="button primary" href="/ask"><Icon name={icons.plus}/>"Ask a question"</a>
  </header>
}
