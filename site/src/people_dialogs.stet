// The forms with which staff invite someone and set a start date.
import editing { Draft }
import time { Date }
import widgets/dialog
import widgets/toasts
import ../../share/days
import ../../src/account { Me }
import ../../src/people { Person }
import ../../src/roles { Role }
import ../../src/start_dates
import ../../src/state { Filed }
import ./layout { Field }

pub table role_label(role: Role) -> Str {
  :member => "Hire"
  :staff  => "Orientation staff"
  :admin  => "Admin"
}

pub fn describe(filed: Filed) -> Text {
  "{filed.questions.with_noun("question", "questions")} and {filed.marks.with_noun("mark", "marks")}"
}

pub view InviteDialog(me: Me, on.close) {
  <dialog.Dialog aria-label="Invite someone" on.close={on.close()}>
    <form
      on.submit={
        _ = await Server.people.invite(form)
        toasts.show("The invitation is on its way.", kind: :success)
        await on.close()
      }
    >
      <h2>"Invite someone"</h2>
      <Field label="Their name" name="name" required autocomplete="off"/>
      <Field label="Their email" name="email" type="email" required autocomplete="off"/>
      <Field label="Their start date" name="start_date" type="date"/>
      <p class="muted">"A hire needs a start date to get in. Staff can do without one."</p>
      <label>
        "Their role"
        <select name="role">
          for role in Role.all.filter(it => me.is_admin or it is :member) key role {
            <option value={role}>{role_label(role)}</option>
          }
        </select>
      </label>
      if me.is_admin {
        <p class="muted">"An admin can demote or disable any other admin, including you."</p>
      }
      <footer>
        <button type="button" on.click={on.close()}>"Cancel"</button>
        <button class="primary">"Send invitation"</button>
      </footer>
    </form>
  </dialog.Dialog>
}

pub view StartDateDialog(person: Person, today: Date, on.close) {
  var draft = Draft.of(person.stage?.start_date)

  <dialog.Dialog aria-label="Set a start date" on.close={on.close()}>
    <form
      edits={edit @draft}
      key={person.id}
      on.submit={
        await Server.start_dates.set(person.id, form)
        await on.close()
      }
    >
      <h2>"{person.name}'s start date"</h2>
      <Field label="Start date" type="date" value={edit @draft} required/>
      if Date.parse(@draft.text()) is some(typed) and days.StartDate.of(typed) is some(start_date) {
        day = days.day_on(start_date, today)
        <p role="status">
          if day == 0 { "They haven't started yet." } else { "Today will be their day {day}." }
        </p>
      }
      if person.filed.questions + person.filed.marks > 0 {
        <p class="alert">"Saving refiles their {describe(person.filed)} together."</p>
      }
      <footer>
        <button type="button" on.click={on.close()}>"Cancel"</button>
        <button class="primary">"Save"</button>
      </footer>
    </form>
  </dialog.Dialog>
}
