// A thread's replies, and the form for adding one.
import avatar { Avatar }
import calls
import icons { Icon }
import widgets/relative_time { RelativeTime }
import ../../share/days
import ../../src/curation
import ../../src/replies
import ../../src/state { SeenReply, ShownReply }

pub view ReplyCard(thread_id: Text, reply: ShownReply) {
  <li class="reply" class.pinned={reply.is_pinned}>
    if reply.is_pinned {
      <p class="pin-label"><Icon name={icons.pin}/>"Pinned by orientation staff"</p>
    }
    <Avatar name={reply.author}/>
    <div class="stack">
      <p class="meta">
        <strong>{reply.author}</strong>
        if reply.is_from_staff {
          <span class="standing badge primary">"Orientation staff"</span>
        } else if reply.day is some(day) {
          <span class="standing badge">{days.label(day)}</span>
        }
        <RelativeTime at={reply.written_at} is_past={true}/>
      </p>
      <p class="prose">{reply.text}</p>
    </div>
    <ReplyButtons thread_id={thread_id} reply={reply}/>
  </li>
}

view ReplyButtons(thread_id: Text, reply: ShownReply) {
  live decision = calls.deciding_on(SeenReply { thread_id, id: reply.id, text: reply.text })

  <div class="row buttons">
    if reply.allowed.has(:pin) {
      <button
        class="ghost small"
        on.click={await Server.curation.set_pinned(@decision.seen, not reply.is_pinned)}
      >
        if reply.is_pinned {
          <Icon name={icons.pin_off}/>"Unpin"
        } else {
          <Icon name={icons.pin}/>"Pin"
        }
      </button>
    }
  </div>
}

// If the thread is retired while someone is typing, the form stays, so that they keep their words.
pub view ReplyForm(thread_id: Text, is_open: Bool) {
  var text = ""

  if is_open or not @text.is_empty() {
    <form
      on.submit={
        await Server.replies.add(thread_id, form)
        @text = ""
      }
    >
      <div>
        <label>
          "Your reply"
          <textarea
            name="text"
            rows="3"
            placeholder="Share what you found out"
            required
            value={edit @text}
          ></textarea>
        </label>
      </div>
      <footer><button class="primary">"Post reply"</button></footer>
    </form>
  }
}
