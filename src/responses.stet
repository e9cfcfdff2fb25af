// What a thread has had in response, which decides both how it's listed and what its asker may
// still change.
part of state

fn State.has_responses(self, thread_id: Str) -> Bool {
  @replies.count_under(thread_id) > 0 or @marks.count_under(thread_id) > 0
}

fn State.has_pin(self, thread_id: Str) -> Bool {
  claim result == @has_pinned_answer(thread_id)

  @replies.count_by(it => it.pinned_in, thread_id) > 0
}

// Every list asks this of every thread, so it copies no reply, and stops at the first that it
// finds.
fn State.has_reply_not_by(self, thread_id: Str, person_id: Str) -> Bool {
  claim result == any id: Text {
    @replies.row((thread_id, id)) is some(reply) and reply.author_id != person_id
  }

  // This is how rules.stet asks it.
  claim result or @replies.all().under(thread_id).values().all(it => it.author_id == person_id)

  for row in @replies.all().under(thread_id) {
    invariant every key: (Text, Text) {
      if _rest.rows_left().get(key) is some(left) {
        key.0 == thread_id and @replies.row(key)?.author_id == left.author_id
      }
    }

    invariant every key: (Text, Text) {
      if key.0 == thread_id and @replies.row(key) is some(reply) {
        _rest.rows_left().get(key) is not none or reply.author_id == person_id
      }
    }

    if row.read(reply => reply.author_id != person_id) { return true }
  }

  false
}
