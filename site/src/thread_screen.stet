// One question, and what has been said about it.
import ../../src/threads { ThreadPage }
import ./day_leaf { DayLeaf }
import ./shell { Shell }
import ./thread_parts { Byline, TopicBadge }

view ThreadScreen(id: Text) at "/questions/{id}" in Shell {
  live page = await Server.threads.page(id)

  <title>{@page.summary.title}</title>
  <div class="thread stack">
    <QuestionCard page={@page}/>
  </div>
}

view QuestionCard(page: ThreadPage) {
  live thread = page.summary

  <article class="card stack question">
    <header>
      <DayLeaf day={@thread.day}/>
      <div>
        <h1>{@thread.title}</h1>
        <p class="meta"><TopicBadge topic={@thread.topic}/><Byline thread={@thread}/></p>
      </div>
    </header>
    if not page.question.details.is_blank() { <p class="prose">{page.question.details}</p> }
  </article>
}
