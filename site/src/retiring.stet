// Retiring a thread that's out of date, taking down one that shouldn't be read, and restoring
// either.
import calls
import icons { Icon }
import locale
import widgets/dialog
import ../../src/curation
import ../../src/state { SeenQuestion, SeenRetirement, ShownRetirement, Summary }
import ./layout { Field }

pub table Removal | label: Str  | heading: Str            | prompt: Str                | accept: Str {
  retire          | "Retire"    | "Retire this thread"    | "Why is it out of date?"   | "Retire thread"
  take_down       | "Take down" | "Take down this thread" | "Why should it come down?" | "Take down thread"
}

table Removal.effect(self) -> Str {
  :retire    => "It leaves everyone's front page, and takes no more replies or marks."
  :take_down => "Only staff and its asker will be able to read it, or your reason. Nothing is deleted."
}

table Removal.effect_on_merge(self) -> Str {
  :retire    => "Its duplicates are retired with it."
  :take_down => "It's also separated from the threads that it's merged with, and restoring it won't merge them again."
}

pub view RemoveButton(asked: SeenQuestion, thread: Summary, removal: Removal) {
  live decision = calls.deciding_on(asked)
  live has_duplicates = not thread.duplicates.is_empty()
  var is_asking = false

  <button class="ghost small" on.click={@is_asking = true}>
    <Icon name={if removal is :retire { icons.archive } else { icons.ban }}/>{removal.label}
  </button>
  if @is_asking {
    <dialog.Dialog aria-label={removal.heading} on.close={@is_asking = false}>
      <form
        on.submit={
          match removal {
            :retire => await Server.curation.retire(@decision.seen, form)
            :take_down => await Server.curation.take_down(@decision.seen, form)
          }
          @is_asking = false
        }
      >
        <h2>"{removal.heading}?"</h2>
        <p class="muted">"{removal.effect()} You can restore it later."</p>
        if @has_duplicates or thread.main_id is not none {
          <p class="muted">{removal.effect_on_merge()}</p>
        }
        if @has_duplicates and thread.retirement is some(earlier) {
          <p class="muted">
            "Its duplicates stay retired, and each has to be restored by itself. Hires will still read the earlier reason on them: “{earlier.reason}”"
          </p>
        }
        <Field label={removal.prompt} name="reason" required autocomplete="off"/>
        <footer>
          <button type="button" on.click={@is_asking = false}>"Cancel"</button>
          <button class="primary">{removal.accept}</button>
        </footer>
      </form>
    </dialog.Dialog>
  }
}

pub view RetiredNotice(thread: Summary, retirement: ShownRetirement) {
  live on_date = retirement.retired_on.map(date => " on {locale.date(date)}") else ""
  live decision = calls.deciding_on(SeenRetirement {
    thread_id: thread.id,
    is_taken_down: retirement.is_taken_down,
  })

  <div class="alert {if retirement.is_taken_down { "danger" } else { "warning" }}">
    <Icon name={if retirement.is_taken_down { icons.ban } else { icons.archive }}/>
    <div>
      <strong>
        if retirement.is_taken_down {
          "Taken down{@on_date}, so only staff and its asker can read it"
        } else {
          "Retired{@on_date}, so don't rely on it"
        }
      </strong>
      <p>{retirement.reason}</p>
    </div>
    if thread.allowed.has(:restore) {
      <button class="small end" on.click={await Server.curation.restore(@decision.seen)}>
        "Restore"
      </button>
    }
  </div>
}
