// The form for a new question.
import editing { Draft }
import router
import ../../share/days
import ../../share/topics { Topic }
import ../../src/account
import ../../src/similar
import ../../src/state { Question, Summary, Title }
import ../../src/threads
import ./layout { Field }
import ./shell { Shell }
import ./thread_links { ThreadLinks }

view AskScreen() at "/ask" in Shell {
  live me = await Server.account.me()

  <title>"Ask a question"</title>
  <header>
    <hgroup>
      <h1>"What are you wondering?"</h1>
      <p>
        if @me.stage is some(stage) {
          "It will be filed under “{days.label(stage.day)}”, where the next people to get there will find it."
        } else {
          "A question is filed by its writer's start date, so you need one to ask."
        }
      </p>
    </hgroup>
  </header>
  if @me.stage is not none { <AskForm/> }
}

view AskForm() {
  var draft = Draft<Question>.blank().preset((edit new) => new.topic.set(:work))

  <div class="with-aside">
    <form
      class="card"
      edits={edit @draft}
      key={1}
      on.submit={
        id = await Server.threads.ask(form)
        router.push("/questions/{id}")
      }
    >
      <QuestionFields question={edit @draft}/>
      <footer><button class="primary">"Post question"</button></footer>
    </form>
    <Suggestions title={@draft.title.value()}/>
  </div>
}

view Suggestions(title: Title?) {
  var threads: List<Summary> = []

  task look_up {
    restart on title

    await sleep(300ms)  // This waits for a pause in the typing.
    @threads = if title is some(typed) {
      await Server.similar.to(typed) catch _ { return }
    } else {
      []
    }
  }

  <aside class="card stack" aria-live="polite">
    <h2>"Already asked?"</h2>
    if @threads.is_empty() {
      <p class="muted">"Similar questions will appear here as you type."</p>
    } else {
      <ThreadLinks threads={@threads}/>
    }
  </aside>
}

pub view QuestionFields(edit question: Draft<Question>) {
  <Field label="Your question" value={edit @question.title} required autofocus autocomplete="off"/>
  <div>
    <label>
      "Details"
      <textarea
        rows="4"
        placeholder="Anything that would help someone answer"
        value={edit @question.details}
      ></textarea>
    </label>
  </div>
  <fieldset class="topics">
    <legend>"What's it about?"</legend>
    for topic in Topic.all {
      <label><input type="radio" value={topic} checked={edit @question.topic}/>{topic.label}</label>
    }
  </fieldset>
  <label>
    <input type="checkbox" checked={edit @question.hides_name}/>
    "Hide my name from other hires"
    <small>"Orientation staff still see it, and someone who knows your day may guess."</small>
  </label>
}
