// Retiring a thread that's out of date, and bringing it back.
import calls
import icons { Icon }
import locale
import widgets/dialog
import ../../src/curation
import ../../src/state { SeenQuestion, ShownRetirement, Summary }
import ./layout { Field }

pub view RetireButton(asked: SeenQuestion) {
  live decision = calls.deciding_on(asked)
  var is_asking = false

  <button class="ghost small" on.click={@is_asking = true}>
    <Icon name={icons.archive}/>"Retire"
  </button>
  if @is_asking {
    <dialog.Dialog aria-label="Retire this thread" on.close={@is_asking = false}>
      <form
        on.submit={
          await Server.curation.retire(@decision.seen, form)
          @is_asking = false
        }
      >
        <h2>"Retire this thread?"</h2>
        <p class="muted">
          "It leaves everyone's front page, and takes no more replies or marks. You can restore it later."
        </p>
        <Field label="Why is it out of date?" name="reason" required autocomplete="off"/>
        <footer>
          <button type="button" on.click={@is_asking = false}>"Cancel"</button>
          <button class="primary">"Retire thread"</button>
        </footer>
      </form>
    </dialog.Dialog>
  }
}

pub view RetiredNotice(thread: Summary, retirement: ShownRetirement) {
  live on_date = retirement.retired_on.map(date => " on {locale.date(date)}") else ""

  <div class="alert warning">
    <Icon name={icons.archive}/>
    <div>
      <strong>"Retired{@on_date}, so don't rely on it"</strong>
      <p>{retirement.reason}</p>
    </div>
    if thread.allowed.has(:restore) {
      <button class="small end" on.click={await Server.curation.restore(thread.id)}>
        "Restore"
      </button>
    }
  </div>
}
