import ../../share/days
import ../../src/state { Summary }
import ./thread_parts { also_asked }

// A short list of threads, for the side of a screen.
pub view ThreadLinks(threads: [Summary]) {
  <ul class="links">
    for thread in threads {
      <li>
        <a class="title" href="/questions/{thread.id}">{thread.title}</a>
        <small class="muted">
          {days.label(thread.day)}
          if also_asked(thread) is some(line) { " · {line}" }
          if thread.pinned_answer is not none { " · Has a pinned answer" }
        </small>
      </li>
    }
  </ul>
}
