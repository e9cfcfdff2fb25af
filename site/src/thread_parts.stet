// The pieces of a thread that several screens show.
import locale
import ../../share/topics { Topic }
import ../../src/state { Summary }

pub view TopicBadge(topic: Topic) { <span class="badge hue-{topic.hue}">{topic.label}</span> }

pub view Byline(thread: Summary) {
  live asker = if thread.is_mine { "you" } else { thread.asker }

  <span>"Asked by {@asker} on {locale.date(thread.asked_on)}"</span>
}
