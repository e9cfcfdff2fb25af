// A thread's replies, and the form for adding one.
import avatar { Avatar }
import calls
import editing { Draft }
import icons { Icon }
import widgets/dialog
import widgets/relative_time { RelativeTime }
import ../../share/days
import ../../src/curation
import ../../src/replies
import ../../src/state { Author, SeenAnswer, SeenQuestion, SeenReply, ShownReply }

pub view ReplyCard(asked: SeenQuestion, reply: ShownReply) {
  live name = reply.author?.name else "The asker"
  var is_editing = false

  <li class="reply" class.pinned={reply.is_pinned}>
    if reply.is_pinned {
      <p class="pin-label"><Icon name={icons.pin}/>"Pinned by orientation staff"</p>
    }
    <Avatar name={@name}/>
    <div class="stack">
      <p class="meta">
        <strong>{@name}</strong>
        if reply.author is some(author) { <Standing author={author}/> }
        if reply.written_at is some(written_at) { <RelativeTime at={written_at} is_past={true}/> }
        if reply.is_edited { <span>"Edited"</span> }
      </p>
      if @is_editing {
        <ReplyEditor thread_id={asked.id} reply={reply} on.close={@is_editing = false}/>
      } else {
        <p class="prose">{reply.text}</p>
        <ReplyButtons asked={asked} reply={reply} on.edit={@is_editing = true}/>
      }
    </div>
  </li>
}

view Standing(author: Author) {
  if author.is_staff {
    <span class="standing badge primary">"Orientation staff"</span>
  } else if author.day is some(day) {
    <span class="standing badge">{days.label(day)}</span>
  }
}

view ReplyButtons(asked: SeenQuestion, reply: ShownReply, on.edit) {
  live deleting =
    calls.deciding_on(SeenReply { thread_id: asked.id, id: reply.id, text: reply.text })
  live pinning = calls.deciding_on(SeenAnswer { asked, id: reply.id, text: reply.text })

  fn delete() {
    if await dialog.confirm("Delete this reply?", accept: "Delete", is_destructive: true) {
      await Server.replies.delete(@deleting.seen)
    }
  }

  <div class="row buttons">
    if reply.allowed.has(:pin) {
      <button
        class="ghost small"
        on.click={await Server.curation.set_pinned(@pinning.seen, not reply.is_pinned)}
      >
        <Icon name={if reply.is_pinned { icons.pin_off } else { icons.pin }}/>
        if reply.is_pinned { "Unpin" } else { "Pin" }
      </button>
    }
    if reply.allowed.has(:update) {
      <button class="ghost small" on.click={on.edit()}>"Edit"</button>
    }
    if reply.allowed.has(:delete) {
      <button class="ghost small" on.click={await delete()}>"Delete"</button>
    }
  </div>
}

view ReplyEditor(thread_id: Text, reply: ShownReply, on.close) {
  var draft = Draft.of(reply.text)

  <form
    edits={edit @draft}
    key={reply.id}
    on.submit={
      await Server.replies.update(thread_id, reply.id, form)
      await on.close()
    }
  >
    <div>
      <textarea aria-label="Edit your reply" required autofocus value={edit @draft}></textarea>
    </div>
    <footer>
      <button type="button" on.click={on.close()}>"Cancel"</button>
      <button class="primary">"Save"</button>
    </footer>
  </form>
}

// If the thread is retired while someone is typing, the form stays, so that they keep their words.
pub view ReplyForm(thread_id: Text, is_open: Bool) {
  var text = ""

  if is_open or not @text.is_empty() {
    <form
      on.submit={
        await Server.replies.add(thread_id, form)
        @text = ""
      }
    >
      <div>
        <label>
          "Your reply"
          <textarea
            name="text"
            rows="3"
            placeholder="Share what you found out"
            required
            value={edit @text}
          ></textarea>
        </label>
      </div>
      <button class="primary">"Post reply"</button>
    </form>
  }
}
