// A thread's replies, and the form for adding one.
import avatar { Avatar }
import widgets/relative_time { RelativeTime }
import ../../share/days
import ../../src/replies
import ../../src/state { ShownReply }

pub view ReplyCard(reply: ShownReply) {
  <li class="reply">
    <Avatar name={reply.author}/>
    <div class="stack">
      <p class="meta">
        <strong>{reply.author}</strong>
        if reply.is_from_staff {
          <span class="standing badge primary">"Orientation staff"</span>
        } else if reply.day is some(day) {
          <span class="standing badge">{days.label(day)}</span>
        }
        <RelativeTime at={reply.written_at} is_past={true}/>
      </p>
      <p class="prose">{reply.text}</p>
    </div>
  </li>
}

pub view ReplyForm(thread_id: Text) {
  <form
    on.submit={
      await Server.replies.add(thread_id, form)
      form.reset()
    }
  >
    <div>
      <label>
        "Your reply"
        <textarea name="text" rows="3" placeholder="Share what you found out" required></textarea>
      </label>
    </div>
    <footer><button class="primary">"Post reply"</button></footer>
  </form>
}
