// Searching by words and names, under "Questions" and in "Merge".
part of state

// The threads that have every word of `text`, newest first. Only those that pass `among` are read.
// A merged thread needs all of the words in one of its threads.
pub fn State.search(self, viewer: Viewer, text: Str, among: fn(Entry) -> Bool) -> List<Entry> {
  claim if succeeds { result.all_distinct(entry => entry.id) }

  words = text_search.fold(text).words().list().map(word => Text(word))
  entries = @entries(viewer)
  prove @saved_thread_ids().all_distinct(id => id)
  prove @thread_ids_for(viewer).all_distinct(id => id)
  proof permutation_distinct(entries.map(entry => entry.id), @thread_ids_for(viewer), id => id)
  prove entries.all_distinct(entry => entry.id)
  entries.filter(entry => among(entry) and entry.askings.any(it => @mentions(viewer, it.id, words)))
}

// Whether each word is in the question, a reply to it, or a name that it shows the viewer. The
// words have to be folded.
fn State.mentions(self, viewer: Viewer, id: Str, words: [Text]) -> Bool {
  claim if succeeds and not words.is_empty() { @is_there_for(viewer, id) }
  claim if succeeds
      and @threads.row(id) is some(saved)
      and folded_text(saved.question, @replies_on(id)) returns written {
    result == words.all(word => written.contains(word) or @is_in_a_name(viewer, id, word))
  }

  if words.is_empty() { return true }
  (thread, replies) = (@thread(viewer, id), @replies_on(id))
  text = folded_text(thread.question, replies)
  writer_ids = named_writer_ids(viewer, thread, replies)
  prove every person_id: Text {
    writer_ids.has(person_id) == @is_named_on(viewer, id, person_id)
  }

  names = writer_ids.filter_map(it => text_search.fold(try @names.get(it)))
  words.all(word => text.contains(word) or names.any(name => name.contains(word)))
}

fn State.replies_on(self, id: Str) -> List<Reply> {
  claim every person_id: Text {
    result.any(reply => reply.author_id == person_id) == @has_reply_by(id, person_id)
  }

  replies = @replies.all().under(id).values()
  prove every reply in replies {
    any key: (Text, Text) {
      key.0 == id and @replies.row(key)?.author_id == reply.author_id
    }
  }

  replies
}

fn folded_text(question: Question, replies: [Reply]) -> Text {
  texts = replies.map(reply => reply.text[..])
  text_search.fold("{question.title}\n{question.details}\n{texts.join("\n")}")
}

// Those who asked or replied, once each. A hidden asker is left out even if they replied, or a
// search for their name would say who they are.
fn named_writer_ids(viewer: Viewer, thread: Thread, replies: [Reply]) -> List<Text> {
  ids = Set.of(replies.map(reply => reply.author_id) + [thread.asker_id]).keys()
  ids.filter(it => it != thread.asker_id or not thread.hides_name_from(viewer))
}
