// What a thread has had in response, which decides both how it's listed and what its asker may
// still change.
part of state

fn State.has_responses(self, thread_id: Str) -> Bool {
  @replies.count_under(thread_id) > 0 or @marks.count_under(thread_id) > 0
}

fn State.has_pin(self, thread_id: Str) -> Bool {
  claim result == @has_pinned_answer(thread_id)

  @replies.count_by(it => it.pinned_in, thread_id) > 0
}

// Every list asks this of every thread, so it copies no reply, and stops at the first that it
// finds.
fn State.has_reply_not_by(self, id: Str, person_id: Str) -> Bool {
  claim result == any reply_id: Text {
    @replies.row((id, reply_id)) is some(reply) and reply.author_id != person_id
  }

  for row in @replies.all().under(id) {
    invariant every key: (Text, Text) {
      if _rest.rows_left().get(key) is some(left) {
        key.0 == id and @replies.row(key)?.author_id == left.author_id
      }
    }

    invariant every reply_id: Text {
      if @replies.row((id, reply_id)) is some(reply) {
        _rest.rows_left().get((id, reply_id)) is not none or reply.author_id == person_id
      }
    }

    if row.read(reply => reply.author_id != person_id) { return true }
  }

  false
}
