// Shows staff which time zone days are counted in, and lets them choose another.
import editing { Draft }
import widgets/dialog
import ../../src/time_zone

pub view TimeZoneSetting(current: Text) {
  var is_choosing = false

  <p class="row muted">
    "Days change at midnight in {current}."
    <button class="link" on.click={@is_choosing = true}>"Change time zone"</button>
  </p>
  if @is_choosing {
    <TimeZoneDialog current={current} on.close={@is_choosing = false}/>
  }
}

view TimeZoneDialog(current: Text, on.close) {
  live choices = Server.time_zone.choices()
  var draft = Draft.of(current)

  <dialog.Dialog aria-label="The company's time zone" on.close={on.close()}>
    <form
      edits={edit @draft}
      key={1}
      on.submit={
        await Server.time_zone.set(form)
        await on.close()
      }
    >
      <h2>"The company's time zone"</h2>
      <label>
        "Time zone"
        <select value={edit @draft}>
          for name in @choices else [current] { <option value={name}>{name}</option> }
        </select>
      </label>
      <p class="muted">"Questions and marks that are already filed keep their days."</p>
      <footer>
        <button type="button" on.click={on.close()}>"Cancel"</button>
        <button class="primary">"Save"</button>
      </footer>
    </form>
  </dialog.Dialog>
}
