// One question, and what has been said about it.
import ../../share/days
import ../../src/state { SeenQuestion }
import ../../src/threads { ThreadPage }
import ./day_leaf { DayLeaf }
import ./replies { ReplyCard, ReplyForm }
import ./retiring { RetireButton, RetiredNotice }
import ./shell { Shell }
import ./thread_parts { Byline, MarkButton, TopicBadge }

view ThreadScreen(id: Text) at "/questions/{id}" in Shell {
  live page = await Server.threads.page(id)

  <title>{@page.summary.title}</title>
  <div class="thread stack">
    if @page.summary.retirement is some(retirement) {
      <RetiredNotice thread={@page.summary} retirement={retirement}/>
    }
    <QuestionCard page={@page}/>
    <h2>
      if @page.replies.is_empty() {
        "No replies yet"
      } else {
        {@page.replies.size.with_noun("reply", "replies")}
      }
    </h2>
    <ol class="replies" tabindex="-1">
      for reply in @page.replies { <ReplyCard thread_id={id} reply={reply}/> }
    </ol>
    <ReplyForm thread_id={id} is_open={@page.summary.allowed.has(:reply)}/>
  </div>
}

view QuestionCard(page: ThreadPage) {
  live thread = page.summary

  <article class="card stack question">
    <header>
      <DayLeaf day={@thread.day}/>
      <div>
        <h1>{@thread.title}</h1>
        <p class="meta"><TopicBadge topic={@thread.topic}/><Byline thread={@thread}/></p>
      </div>
    </header>
    if not page.question.details.is_blank() { <p class="prose">{page.question.details}</p> }
    <div class="row">
      <MarkButton thread={@thread} label="I wondered this too"/>
      if @thread.my_mark_day is some(day) {
        <p class="meta">"You marked this {days.on_your(day)}."</p>
      }
      <QuestionButtons page={page}/>
    </div>
  </article>
}

view QuestionButtons(page: ThreadPage) {
  live asked = SeenQuestion { id: page.summary.id, question: page.question }

  <div class="row end">
    if page.summary.allowed.has(:retire) { <RetireButton asked={@asked}/> }
  </div>
}
