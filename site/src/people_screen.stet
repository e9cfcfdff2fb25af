// The staff's list of accounts. For anyone else the query is refused, and they get the error page.
import fields
import icons { Icon }
import locale
import extra/data_table { DataTable }
import widgets/menus
import ../../share/days
import ../../src/account
import ../../src/people { Person }
import ../../src/roles { Role }
import ../../src/date_requests
import ./date_request_forms { OpenRequests }
import ./people_dialogs { InviteDialog, StartDateDialog }
import ./shell { Shell }
import ./time_zone_setting { TimeZoneSetting }
import ../../src/time_zone

// What the table sorts, searches and filters by.
data PersonRow { id: Text, name: Text, email: Text, standing: Text, start_date: Text, day: Int? }

PersonRow is fields.Fields

fn PersonRow.new(person: Person) -> PersonRow {
  PersonRow {
    id: person.id,
    name: person.name,
    email: person.email,
    standing: standing_of(person),
    start_date: person.stage.map(stage => "{stage.start_date}") else "",
    day: person.stage.map(stage => Int(stage.day)),
  }
}

fn standing_of(person: Person) -> Text {
  if person.is_disabled { return "Disabled" }
  if person.is_invited { return "Invited" }
  if person.role is :member and person.stage is none { return "Waiting" }
  people_dialogs.role_label(person.role)
}

view PeopleScreen() at "/people" in Shell {
  live everyone = await Server.people.list()
  live me = await Server.account.me()
  live requests = await Server.date_requests.open()
  live zone_name = await Server.time_zone.current()
  var is_inviting = false
  var dating_id: Text? = none

  live columns = [
    data_table.column("name", "Name", also_shows: ["email"]),
    data_table.column("standing", "Status", filter: true),
    data_table.column("start_date", "Start date"),
    data_table.column("day", "Today"),
    data_table.actions_column("Actions"),
  ]
  live rows = @everyone.map(person => PersonRow(person))
  live table = data_table.table(@rows, row => row.id, @columns, default_sort: "name")

  <title>"People"</title>
  <header>
    <hgroup>
      <h1>"People"</h1>
      <p>"A start date lets someone in, and decides the day of all that they ask and mark."</p>
    </hgroup>
    <button class="primary" on.click={@is_inviting = true}>
      <Icon name={icons.user_plus}/>"Invite someone"
    </button>
  </header>
  <OpenRequests requests={@requests}/>
  <DataTable table={@table} label="People">
    view cell(row, field) {
      person = @everyone.first_where(it => it.id == row.id) else return
      match field {
        "name" => <div class="person">
          {person.name} <small class="muted">{person.email}</small>
        </div>
        "start_date" => <StartDateButton person={person} on.click={@dating_id = row.id}/>
        "day" => if person.stage is some(stage) { {days.label(stage.day)} }
        "actions" => if person.may_change { <AccountMenu person={person} is_admin={@me.is_admin}/> }
        else => <span class="badge" class.warning={row.standing == "Waiting"}>{row.standing}</span>
      }
    }
  </DataTable>
  <TimeZoneSetting current={@zone_name}/>

  if @is_inviting { <InviteDialog me={@me} on.close={@is_inviting = false}/> }
  if @everyone.first_where(it => some(it.id) == @dating_id) is some(person) {
    <StartDateDialog person={person} today={@me.today} on.close={@dating_id = none}/>
  }
}

view StartDateButton(person: Person, on.click) {
  <button class="link" aria-label="Start date of {person.name}" on.click={on.click()}>
    if person.stage is some(stage) { {locale.date(stage.start_date)} } else { "Set a date" }
  </button>
}

view AccountMenu(person: Person, is_admin: Bool) {
  <menus.Menu aria-label="Manage {person.email}" class="ghost icon">
    view label() { <Icon name={icons.ellipsis}/> }
    for role in Role.all.filter(it => is_admin and it != person.role) key role {
      <menus.MenuItem on.click={await Server.people.set_role(person.id, role)}>
        "Change to {people_dialogs.role_label(role)}"
      </menus.MenuItem>
    }
    <menus.MenuItem on.click={await Server.people.set_disabled(person.id, not person.is_disabled)}>
      if person.is_disabled { "Enable account" } else { "Disable account" }
    </menus.MenuItem>
    if person.is_invited {
      <menus.MenuItem on.click={await Server.people.withdraw(person.id)}>
        "Withdraw invitation"
      </menus.MenuItem>
    }
  </menus.Menu>
}
