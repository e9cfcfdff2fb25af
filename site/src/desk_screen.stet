// Where orientation staff see what needs them.
import icons { Icon }
import widgets/tabs
import ../../src/date_requests
import ../../src/desk { Desk }
import ../../src/shelf { Shelf }
import ./shell { Shell }
import ./thread_list { ThreadList }

table Tray   | label: Str    | when_empty: Str {
  unanswered | "Unanswered"  | "No question is waiting for an answer."
  unpinned   | "No pin"      | "No thread is waiting for a pin."
  aging      | "Getting old" | "Threads come here after six months, for you to check or retire."
}

fn shelf_of(desk: Desk, tray: Tray) -> Shelf {
  match tray {
    :unanswered => desk.unanswered
    :unpinned => desk.unpinned
    :aging => desk.aging
  }
}

view DeskScreen(edit tray: Tray = :unanswered) at "/desk" in Shell {
  live desk = await Server.desk.overview()
  live requests = await Server.date_requests.open()
  live shelf = shelf_of(@desk, @tray)

  <title>"Orientation desk"</title>
  <header>
    <hgroup>
      <h1>"Orientation desk"</h1>
      <p>"What the most people are wondering comes first."</p>
    </hgroup>
  </header>
  if not @requests.is_empty() {
    <div class="alert primary">
      <Icon name={icons.calendar_clock}/>
      <span>
        "{@requests.size.with_noun("start date is", "start dates are")} waiting to be confirmed."
      </span>
      <a class="end" href="/people">"Review"</a>
    </div>
  }
  if not @desk.has_threads { <FirstSteps/> }
  <tabs.Tabs
    id="trays"
    aria-label="Threads"
    items={Tray.all}
    selected={@tray}
    on.select={@tray = value}
  >
    view label(each_tray) {
      {each_tray.label} <span class="badge">"{shelf_of(@desk, each_tray).total}"</span>
    }
  </tabs.Tabs>
  <tabs.Panel id="trays" class="stack">
    if @shelf.total == 0 { <p class="empty">{@tray.when_empty}</p> }
    <ThreadList threads={@shelf.threads} are_aging={@tray is :aging}/>
    if @shelf.total > @shelf.threads.size {
      <p class="muted">"These are the first {@shelf.threads.size} of {@shelf.total}."</p>
    }
  </tabs.Panel>
}

view FirstSteps() {
  <div class="card stack">
    <h2>"Getting the forum going"</h2>
    <ol>
      <li>
        "On the "
        <a href="/people">"People screen"</a>
        ", choose the time zone in which days are counted."
      </li>
      <li>"Invite your hires there, each with their start date."</li>
      <li>
        "Their questions arrive here, and what you pin greets the next people to reach that day."
      </li>
    </ol>
  </div>
}
