// Searching by words and names, under "Questions" and in "Merge".
part of state

// Of the threads that are `among` those wanted, each that has all of the words. A merged thread
// needs them all in one of its threads. Newest first.
pub fn State.search(self, viewer: Viewer, text: Str, among: fn(Entry) -> Bool) -> List<Entry> {
  claim if succeeds { result.all_distinct(entry => entry.id) }

  words = text_search.fold(text).words().list().map(word => Text(word))
  entries = @entries(viewer)
  prove @saved_thread_ids().all_distinct(id => id)
  prove @thread_ids_for(viewer).all_distinct(id => id)
  proof permutation_distinct(entries.map(entry => entry.id), @thread_ids_for(viewer), id => id)
  prove entries.all_distinct(entry => entry.id)
  entries.filter(entry => among(entry) and entry.askings.any(it => @mentions(viewer, it.id, words)))
}

// Whether each word is in the question, a reply to it, or a name that it shows the viewer. The
// words have to be folded.
fn State.mentions(self, viewer: Viewer, id: Str, words: [Text]) -> Bool {
  claim if succeeds and not words.is_empty() { @is_there_for(viewer, id) }
  claim if succeeds
      and @threads.row(id) is some(saved)
      and @folded_text(id, saved.question) returns written {
    result == words.all(word => written.contains(word) or @is_in_a_name(viewer, id, word))
  }

  if words.is_empty() { return true }
  thread = @thread(viewer, id)
  text = @folded_text(id, thread.question)
  names =
    @named_writer_ids(viewer, id, thread).filter_map(it => text_search.fold(try @names.get(it)))
  words.all(word => text.contains(word) or names.any(name => name.contains(word)))
}

fn State.folded_text(self, id: Str, question: Question) -> Text {
  replies = @replies.all().under(id).map(row => row.value().text)
  text_search.fold("{question.title}\n{question.details}\n{replies.join("\n")}")
}

// Those who asked or replied, once each. A hidden asker is left out even if they replied, or a
// search for their name would say who they are.
fn State.named_writer_ids(self, viewer: Viewer, id: Str, thread: Thread) -> List<Text> {
  proved require @threads.row(id) == thread
  claim every person_id: Text { result.has(person_id) == @is_named_on(viewer, id, person_id) }

  author_ids = @reply_author_ids(id)
  ids = Set.of(author_ids + [thread.asker_id]).keys()
  ids.filter(it => it != thread.asker_id or may_know_asker(viewer, thread))
}

// This reads each row in place, since copying them would slow the search of a long thread.
fn State.reply_author_ids(self, id: Str) -> List<Text> {
  claim every person_id: Text { result.has(person_id) == @has_reply_by(id, person_id) }

  var author_ids = List<Text>()
  for row in @replies.all().under(id) {
    invariant every key: (Text, Text) {
      if _rest.rows_left().get(key) is some(left) {
        key.0 == id and @replies.row(key)?.author_id == left.author_id
      }
    }

    invariant every author_id in author_ids { @has_reply_by(id, author_id) }
    invariant every reply_id: Text {
      if @replies.row((id, reply_id)) is some(reply) {
        _rest.rows_left().get((id, reply_id)) is not none or author_ids.has(reply.author_id)
      }
    }

    author_ids.push(row.read(reply => copy reply.author_id))
  }

  author_ids
}
