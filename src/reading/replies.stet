// A thread's replies, as one viewer sees them.
part of state

// `day` is the one that they had reached, if they have a start date.
pub data Author { name: Text, is_staff: Bool, day: Day? }

// If the asker's name is hidden from this viewer, their own replies have no `author`, and nobody's
// has a time or a day. The first reply would all but give the question's date.
pub data ShownReply {
  key id: Text,
  text: ReplyText,
  author: Author?,
  written_at: Moment?,
  is_edited: Bool,
  is_pinned: Bool,
  allowed: List<ReplyAction>,
}

// Oldest first.
pub fn State.replies_to(self, viewer: Viewer, thread_id: Str) -> List<ShownReply> {
  claim succeeds == @is_there_for(viewer, thread_id)
  claim if succeeds { result.size == @replies.count_in(:under(thread_id)) }

  // A reply is shown with no name or role just if it's by an asker who is hidden.
  claim if succeeds {
    every shown in result {
      @replies.row((thread_id, shown.id)) is some(reply)
        and shown.text == reply.text
        and (shown.written_at is none) == @hides_from(viewer, thread_id)
        and (shown.author is none)
          == (@hides_from(viewer, thread_id) and @is_asked_by(thread_id, reply.author_id))
    }
  }

  thread = @thread(viewer, thread_id)
  var rows = @replies.all().under(thread_id).to_list()
  rows.sort_by(((_, reply)) => reply.written_at)
  rows.map(((key, reply)) => @shown_reply(viewer, thread, key, reply))
}

fn State.shown_reply(
  self,
  viewer: Viewer,
  thread: Thread,
  key: (Text, Text),
  reply: Reply,
) -> ShownReply {
  (thread_id, id) = key
  standing = @standing(thread_id, thread)
  ShownReply {
    id,
    text: reply.text,
    author: @author(viewer, thread, reply),
    written_at: if thread.hides_name_from(viewer) { none } else { reply.written_at },
    is_edited: reply.is_edited,
    is_pinned: reply.is_pinned,
    allowed: ReplyAction.all.filter(
      action => reply_refusal(viewer, standing, reply, action) is none
    ),
  }
}

fn State.author(self, viewer: Viewer, thread: Thread, reply: Reply) -> Author? {
  claim if result is some(author) { author.name == (@names.row(reply.author_id) else "") }

  is_hidden = thread.hides_name_from(viewer)
  if reply.author_id == thread.asker_id and is_hidden { return none }
  Author {
    name: @names.get(reply.author_id) else "",
    is_staff: reply.is_from_staff,
    day: if is_hidden { none } else { @reply_day(reply) },
  }
}
