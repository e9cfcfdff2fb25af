// The pieces of a thread that several screens show.
import icons { Icon }
import locale
import ../../share/days
import ../../share/topics { Topic }
import ../../src/curation
import ../../src/marks
import ../../src/state { SeenQuestion, Summary }
import ../../src/threads { ThreadPage }

// The question as this page shows it, for a change that's refused if it has been reworded since.
pub fn seen_question(page: ThreadPage) -> SeenQuestion {
  SeenQuestion { id: page.summary.id, question: page.question }
}

pub view TopicBadge(topic: Topic) { <span class="badge hue-{topic.hue}">{topic.label}</span> }

pub view Byline(thread: Summary) {
  if thread.signature is some(signature) {
    asker = if thread.is_mine { "you" } else { signature.name }
    <span>"Asked by {asker} on {locale.date(signature.asked_on)}"</span>
    if thread.hides_name {
      <span class="badge"><Icon name={icons.eye_off}/>"Name hidden from hires"</span>
    }
  } else {
    <span>"Asked by a fellow hire"</span>
  }
}

pub fn also_asked(thread: Summary) -> Text? {
  if thread.duplicates.is_empty() { return none }
  "Also asked {days.on_days(thread.duplicates.map(duplicate => duplicate.day))}"
}

// The mark and the count change at once, and go back if the server refuses.
pub view MarkButton(thread: Summary, label: Str = "Me too") {
  live was_marked = thread.my_mark_day is not none
  live is_marked = Server.marks.set.pending_for(thread.id)?.is_marked else @was_marked
  live count = thread.mark_count - Int(@was_marked) + Int(@is_marked)

  if @was_marked or thread.allowed.has(:mark) {
    <button
      class="mark small"
      aria-label="I wondered this too: {thread.title}"
      aria-pressed={@is_marked}
      on.click={Server.marks.set(thread.id, not @is_marked)}
    >
      <Icon name={icons.hand}/>
      <span>{label}</span>
      if @count > 0 { <span class="count">"{@count}"</span> }
    </button>
  } else if @count > 0 {
    <span class="mark"><Icon name={icons.hand}/>"{@count} wondered too"</span>
  }
}

pub view StillRightButton(thread: Summary) {
  <button
    class="small"
    aria-label="Still right: {thread.title}"
    on.click={await Server.curation.say_still_right(thread.id)}
  >
    <Icon name={icons.check}/>"Still right"
  </button>
}
