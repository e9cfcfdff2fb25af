// One question, and what has been said about it.
import calls { Edit }
import editing { Draft }
import icons { Icon }
import router
import widgets/dialog
import ../../share/days
import ../../src/state { Question, SeenQuestion }
import ../../src/threads { ThreadPage }
import ./ask_screen { QuestionFields }
import ./day_leaf { DayLeaf }
import ./duplicates { AlsoAskedAs, MergedNotice }
import ./merge_dialog { MergeButton }
import ./replies { ReplyCard, ReplyForm }
import ./retiring { RemoveButton, RetiredNotice }
import ./shell { Shell }
import ./thread_parts { Byline, MarkButton, StillRightButton, TopicBadge, seen_question }

view ThreadScreen(id: Text) at "/questions/{id}" in Shell {
  live page = await Server.threads.page(id)
  live asked = seen_question(@page)

  <title>{@page.summary.title}</title>
  <div class="thread stack">
    day = @page.summary.day
    <a class="back" href="/questions?from={day}&to={day}">
      <Icon name={icons.arrow_left}/>"More from “{days.label(day)}”"
    </a>
    if @page.summary.retirement is some(retirement) {
      <RetiredNotice thread={@page.summary} retirement={retirement}/>
    }
    if @page.main is some(main) { <MergedNotice thread={@page.summary} main={main}/> }
    <QuestionCard page={@page}/>
    if @page.main is some(main) and not main.answers.is_empty() {
      <h2>"From the main thread"</h2>
      <ol id="main-answers" class="replies">
        for answer in main.answers { <ReplyCard asked={@asked} reply={answer}/> }
      </ol>
    }
    <h2>
      if @page.replies.is_empty() {
        "No replies"
      } else {
        {@page.replies.size.with_noun("reply", "replies")}
      }
    </h2>
    <ol class="replies" tabindex="-1">
      for reply in @page.replies { <ReplyCard asked={@asked} reply={reply}/> }
    </ol>
    <ReplyForm thread_id={@page.summary.id} is_open={@page.summary.allowed.has(:reply)}/>
    if not @page.summary.duplicates.is_empty() {
      <AlsoAskedAs duplicates={@page.summary.duplicates}/>
    }
  </div>
}

view QuestionCard(page: ThreadPage) {
  live thread = page.summary

  <article class="card stack question">
    <header>
      <DayLeaf day={@thread.day}/>
      <div>
        <h1>{@thread.title}</h1>
        <p class="meta">
          <TopicBadge topic={@thread.topic}/>
          <Byline thread={@thread}/>
          if @thread.is_edited { <span>"Edited"</span> }
        </p>
      </div>
    </header>
    if not page.question.details.is_blank() { <p class="prose">{page.question.details}</p> }
    <div class="row">
      <MarkButton thread={@thread} label="I wondered this too"/>
      if @thread.my_mark_day is some(day) {
        <p class="meta">"You marked this {days.on_your(day)}."</p>
      }
      <QuestionButtons page={page}/>
    </div>
  </article>
}

view QuestionButtons(page: ThreadPage) {
  live allowed = page.summary.allowed
  live asked = seen_question(page)
  live decision = calls.deciding_on(@asked)
  var is_editing = false

  fn delete() {
    if await dialog.confirm("Delete your question?", accept: "Delete", is_destructive: true) {
      await Server.threads.delete(@decision.seen)
      router.replace("/")
    }
  }

  fn set_name_hidden(hides_name: Bool) {
    change = Edit.of(page.question, Question { ..page.question, hides_name })
    _ = await Server.threads.update(@asked.id, change)
  }

  <div class="row end buttons">
    if @allowed.has(:update) {
      <button class="ghost small" aria-label="Edit question" on.click={@is_editing = true}>
        "Edit"
      </button>
    } else if @allowed.has(:hide_name) {
      <button class="ghost small" on.click={await set_name_hidden(not page.question.hides_name)}>
        if page.question.hides_name { "Show my name" } else { "Hide my name" }
      </button>
    }
    if @allowed.has(:delete) {
      <button class="ghost small" aria-label="Delete question" on.click={await delete()}>
        "Delete"
      </button>
    }
    if page.is_aging { <StillRightButton thread={page.summary}/> }
    if @allowed.has(:merge) { <MergeButton page={page}/> }
    if @allowed.has(:retire) {
      <RemoveButton asked={@asked} thread={page.summary} removal={:retire}/>
    }
    if @allowed.has(:take_down) {
      <RemoveButton asked={@asked} thread={page.summary} removal={:take_down}/>
    }
  </div>
  if @is_editing {
    <QuestionEditor asked={@asked} on.close={@is_editing = false}/>
  }
}

view QuestionEditor(asked: SeenQuestion, on.close) {
  var draft = Draft.of(asked.question)

  <dialog.Dialog aria-label="Edit your question" class="editor" on.close={on.close()}>
    <form
      edits={edit @draft}
      key={asked.id}
      on.submit={
        await Server.threads.update(asked.id, form)
        await on.close()
      }
    >
      <h2>"Edit your question"</h2>
      <QuestionFields question={edit @draft}/>
      <footer>
        <button type="button" on.click={on.close()}>"Cancel"</button>
        <button class="primary">"Save"</button>
      </footer>
    </form>
  </dialog.Dialog>
}
