// What this hire has asked and marked.
import ../../share/days
import ../../src/journal
import ./ask_button { AskButton }
import ./shell { Shell }
import ./thread_list { ThreadCard, ThreadList, Threads }

view JournalScreen() at "/yours" in Shell {
  live journal = await Server.journal.mine()

  <title>"What you've wondered"</title>
  <header>
    <hgroup>
      <h1>"What you've wondered"</h1>
      <p>"Come back here for the answers."</p>
    </hgroup>
    <AskButton/>
  </header>
  <div class="columns">
    <div id="asked" class="stack">
      <h2>"You asked"</h2>
      if @journal.asked.is_empty() {
        <p class="empty">"Nothing yet. No question is too small."</p>
      }
      <ThreadList threads={@journal.asked}/>
    </div>
    <div id="marked" class="stack">
      <h2>"You wondered too"</h2>
      if @journal.marked.is_empty() {
        <p class="empty">"Press “Me too” on someone's question, and it's kept here."</p>
      }
      <Threads>
        for thread in @journal.marked {
          day = thread.my_mark_day else continue
          <ThreadCard thread={thread} note="Marked {days.on_your(day)}"/>
        }
      </Threads>
    </div>
  </div>
}
