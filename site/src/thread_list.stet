// Threads as cards in a list.
import icons { Icon }
import ../../src/state { Summary }
import ./day_leaf { DayLeaf }
import ./thread_parts { Byline, MarkButton, StillRightButton, TopicBadge, also_asked }

pub view ThreadList(threads: [Summary], are_aging: Bool = false) {
  <Threads>
    for thread in threads { <ThreadCard thread={thread} is_aging={are_aging}/> }
  </Threads>
}

pub view Threads(children: view()) { <ul class="threads">children()</ul> }

// `note` says why the thread is in this list.
pub view ThreadCard(thread: Summary, note: Str = "", is_aging: Bool = false) {
  <li class.retired={thread.retirement is not none}>
    <DayLeaf day={thread.day}/>
    <div class="words">
      if not note.is_empty() { <p class="note">{note}</p> }
      <h3><a class="title" href="/questions/{thread.id}">{thread.title}</a></h3>
      if thread.retirement is none and thread.pinned_answer is some(answer) {
        <p class="pinned">
          <Icon name={icons.pin} aria-label="Pinned answer"/>
          <span class="answer">{answer}</span>
        </p>
      }
      <p class="meta">
        if thread.retirement?.is_taken_down == true {
          <span class="badge danger">"Taken down"</span>
        } else if thread.retirement is not none {
          <span class="badge warning">"Retired"</span>
        }
        if thread.main_id is not none { <span class="badge primary">"Merged"</span> }
        <TopicBadge topic={thread.topic}/>
        <span class="reply-count">
          <Icon name={icons.message_circle}/>{thread.reply_count.with_noun("reply", "replies")}
        </span>
        <Byline thread={thread}/>
        if also_asked(thread) is some(line) { <span class="also-asked">{line}</span> }
      </p>
    </div>
    <div class="side">
      <MarkButton thread={thread}/>
      if is_aging { <StillRightButton thread={thread}/> }
    </div>
  </li>
}
