// Where staff find a thread's main thread, see the two together, and confirm the merge.
import calls
import icons { Icon }
import widgets/combobox
import widgets/dialog
import ../../share/days
import ../../src/merging
import ../../src/shelf { Shelf }
import ../../src/state { SeenMerge, Summary }
import ../../src/threads { ThreadPage }
import ./searching { TooLongNotice }
import ./thread_parts { Byline, TopicBadge, also_asked, seen_question }

pub view MergeButton(page: ThreadPage) {
  var is_open = false
  var main: ThreadPage? = none

  fn close() { (@is_open, @main) = (false, none) }

  <button class="ghost small" on.click={@is_open = true}><Icon name={icons.merge}/>"Merge"</button>
  if @is_open {
    <dialog.Dialog aria-label="Merge this thread" class="merging" on.close={close()}>
      if @main is some(chosen) {
        <Confirmation duplicate={page} picked={chosen} on.back={@main = none} on.close={close()}/>
      } else {
        <Finder
          thread={page.summary}
          on.pick={@main = await Server.threads.page(value)}
          on.close={close()}
        />
      }
    </dialog.Dialog>
  }
}

view Finder(thread: Summary, on.pick: Text, on.close) {
  var search = ""
  live answer = Server.merging.candidates(thread.id, searching.what_fits(@search))
  live found = searching.answer_to(@search, @answer)
  live list =
    combobox.choices(@found?.threads else [], mode: :always_open, on.pick: await on.pick(value.id))

  <div class="stack finder">
    <h2>"Merge into which thread?"</h2>
    // The page takes what's in any other type of field for unsaved text, and Combobox sets its own.
    <input
      type="search"
      role="combobox"
      aria-label="Search for the main thread"
      aria-autocomplete="list"
      aria-expanded={@list.is_showing}
      aria-controls={@list.id}
      aria-activedescendant={@list.active_id}
      placeholder={searching.placeholder}
      autocomplete="off"
      autofocus
      value={edit @search}
      on.input={@list.start_over()}
      on.keydown={_ = @list.press(event)}
      on.keydown.escape={on.close()}
    />
    <combobox.Listbox
      list={@list}
      no_options={if @search.is_empty() or @found is none { "" } else { "No matches" }}
    >
      view row(candidate) {
        <span class="candidate">
          <span class="title">{candidate.title}</span>
          <small class="muted">{facts_of(candidate)}</small>
        </span>
      }
    </combobox.Listbox>
    if @found is some(shelf) { <p class="muted" role="status">{hint(@search, shelf)}</p> }
    <TooLongNotice search={@search}/>
    <div class="row"><button class="end" on.click={on.close()}>"Cancel"</button></div>
  </div>
}

fn facts_of(thread: Summary) -> Text {
  var facts = [days.label(thread.day), thread.reply_count.with_noun("reply", "replies")].list()
  facts.push(thread.mark_count.with_noun("mark", "marks"))
  if thread.pinned_answer is not none { facts.push("Has a pinned answer") }
  if also_asked(thread) is some(line) { facts.push(line) }
  facts.join(" · ")
}

fn hint(search: Str, shelf: Shelf) -> Text {
  if search.is_blank() {
    if shelf.total == 0 {
      "No question looks like this one. Try a search."
    } else {
      "These look alike. Search to find any other."
    }
  } else if shelf.total > shelf.threads.size {
    "These are the first {shelf.threads.size} of {shelf.total}. Add a word to narrow them down."
  } else {
    "{shelf.total.with_noun("other thread matches", "other threads match")}."
  }
}

// `picked` is the main thread as it was then, which stands in until its own query has answered.
view Confirmation(duplicate: ThreadPage, picked: ThreadPage, on.back, on.close) {
  live latest = Server.threads.page(picked.summary.id)
  live main = @latest else picked
  live decision =
    calls.deciding_on(SeenMerge { duplicate: seen_question(duplicate), main: seen_question(@main) })

  <form
    on.submit={
      await Server.merging.merge(@decision.seen)
      await on.close()
    }
  >
    <h2>"Merge these threads?"</h2>
    <div class="columns">
      <Side label="Becomes a duplicate" page={duplicate}/>
      <Side label="Main thread" page={@main}/>
    </div>
    <p class="muted">
      "The duplicate keeps its link and its replies, but takes no more, and its marks count toward the main thread."
      if not duplicate.summary.duplicates.is_empty() { " Its own duplicates go with it." }
      " You can separate them later."
    </p>
    <footer>
      <button type="button" autofocus on.click={on.back()}>"Back"</button>
      <button class="primary">"Merge threads"</button>
    </footer>
  </form>
}

view Side(label: Str, page: ThreadPage) {
  <article class="card stack side" aria-label={label}>
    <strong class="muted">{label}</strong>
    <h3>{page.question.title}</h3>
    if not page.question.details.is_blank() { <p class="prose">{page.question.details}</p> }
    <p class="meta"><TopicBadge topic={page.question.topic}/><Byline thread={page.summary}/></p>
    <small class="muted">{facts_of(page.summary)}</small>
  </article>
}
