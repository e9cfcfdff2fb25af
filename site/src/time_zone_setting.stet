// Shows staff which time zone days are counted in, and lets them choose another.
import editing { Draft }
import text_search
import widgets/combobox
import widgets/dialog
import ../../src/time_zone

pub view TimeZoneSetting(current: Text) {
  var is_choosing = false

  <p class="row muted">
    "Days change at midnight in {current}."
    <button class="link" on.click={@is_choosing = true}>"Change time zone"</button>
  </p>
  if @is_choosing {
    <TimeZoneDialog current={current} on.close={@is_choosing = false}/>
  }
}

view TimeZoneDialog(current: Text, on.close) {
  live choices = Server.time_zone.choices()
  var draft = Draft.of(current)

  // A zone's name has underscores for spaces, as in America/New_York.
  live typed = @draft.text().replace(" ", "_")
  live matches = (@choices else []).filter(name => text_search.contains(name, @typed))

  <dialog.Dialog aria-label="The company's time zone" on.close={on.close()}>
    <form
      edits={edit @draft}
      key={1}
      on.submit={
        await Server.time_zone.set(form)
        await on.close()
      }
    >
      <h2>"The company's time zone"</h2>
      <label>
        "Time zone"
        <combobox.Combobox
          text={@draft.text()}
          options={@matches}
          no_options="Try the nearest big city."
          form-part={edit @draft}
          on.input={@draft.set(value)}
          on.pick={@draft.set(value)}
        >
          view row(name) { {name} }
        </combobox.Combobox>
      </label>
      <p class="muted">"Questions and marks that are already filed keep their days."</p>
      <footer>
        <button type="button" on.click={on.close()}>"Cancel"</button>
        <button class="primary">"Save"</button>
      </footer>
    </form>
  </dialog.Dialog>
}
