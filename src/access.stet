// Who may see and do what. Queries and mutations don't test the caller themselves. They get a
// Viewer here, without which reading/ shows nothing, and changes.stet gets its rows from here.
part of state

// A caller who is in the forum. Only this module can make one, so a query can't skip the check.
pub check Viewer {
  pub readonly id: Text,
  pub readonly is_staff: Bool,
  pub readonly start_date: StartDate?,
}

const needs_start_date = "You need a start date for that, since it's filed under your day."
const only_staff = "Only orientation staff can do that."
const has_been_retired = "This thread has been retired."
const has_been_merged = "This thread has been merged into another."

pub fn State.viewer(self, user: User) -> Viewer { @admit(user.id, user.role) }

pub fn State.staff_viewer(self, staff: backend.Staff) -> Viewer {
  claim succeeds == (staff.role >= Role.staff.rank())
  claim if succeeds { result.is_staff }

  roles.check_at_least(staff.role, :staff)
  @admit(staff.id, staff.role)
}

// Whoever is making this change.
fn State.actor(self, tx: Tx) -> Viewer { @admit(tx.user_id, tx.role) }

fn State.admit(self, id: Str, rank: Int) -> Viewer {
  claim succeeds == (rank >= Role.staff.rank() or @start_dates.row(id) is not none)
  claim if succeeds {
    result.id == id
      and result.is_staff == (rank >= Role.staff.rank())
      and result.start_date == @start_dates.row(id)
  }

  (is_staff, start_date) = (rank >= Role.staff.rank(), @start_dates.get(id))
  if not is_staff and start_date is none {
    fail calls.forbidden("The forum opens once orientation staff have set your start date.")
  }

  Viewer { id, is_staff, start_date }
}

// `count` is how many questions or replies they've already posted today.
fn check_may_post(viewer: Viewer, count: Int, noun: Str) {
  if not viewer.is_staff and count >= max_posts_a_day {
    fail calls.forbidden(
      "You've posted {max_posts_a_day} {noun} today. You can post more tomorrow."
    )
  }
}

// ## Start dates

// None until staff have given them one.
pub fn State.own_start_date(self, user: User) -> StartDate? { @start_dates.get(user.id) }

pub fn State.start_date_of(self, _staff: backend.Staff, person_id: Str) -> StartDate? {
  @start_dates.get(person_id)
}

pub fn State.own_date_request(self, user: User) -> DateRequest? {
  claim if result is not none { @date_requests.row(user.id)?.owner == user.id }

  stored = try @date_requests.get(user.id)
  copy (try stored.read(private_rows.read_as(user.id)))
}

pub fn State.date_request_of(self, _staff: backend.Staff, person_id: Str) -> DateRequest? {
  stored = try @date_requests.get(person_id)
  copy (try stored.read(private_rows.read_as(person_id)))
}

// How much a change to someone's start date would refile. It has only the marks that count.
pub data Filed { questions: Int, marks: Int }

pub fn State.filed_by(self, _staff: backend.Staff, person_id: Str) -> Filed {
  Filed { questions: @question_count(person_id), marks: @marked_ids(person_id).size }
}

// ## Threads

// `hide_name` covers showing it again, and `update` any other change to the question. To `check`
// a thread is to say that it's still right, and to `merge` it is to put it on either side of a
// merge.
pub type ThreadAction =
  | reply
  | mark
  | hide_name
  | update
  | delete
  | retire
  | take_down
  | restore
  | check
  | merge
  | separate

// A duplicate counts as that, whether or not its main thread is retired.
type Standing = current | retired | duplicate

fn State.standing(self, id: Str, thread: Thread) -> Standing {
  if @is_duplicate(id) { return :duplicate }
  if thread.retirement is none { :current } else { :retired }
}

// Why someone may not do this to a thread, or none if they may. The first row that matches wins.
table thread_rules(
  action: ThreadAction,
  is_staff: Bool,
  is_asker: Bool,
  standing: Standing,
) -> Str? {
  :retire or :take_down            | false | _     | _          => only_staff
  :restore or :check               | false | _     | _          => only_staff
  :merge or :separate              | false | _     | _          => only_staff
  :take_down                       | _     | _     | _          => none
  :separate                        | _     | _     | :duplicate => none
  :separate                        | _     | _     | _          => "This thread has already been separated."
  :restore                         | _     | _     | :current   => "This thread has already been restored."
  :restore                         | _     | _     | :retired   => none
  :hide_name                       | _     | true  | _          => none
  _                                | _     | _     | :retired   => has_been_retired
  _                                | _     | _     | :duplicate => has_been_merged
  :hide_name or :update or :delete | _     | false | _          => "That isn't your question."
  _                                | _     | _     | _          => none
}

// A summary asks this too, so the page offers only what the server would allow.
fn State.thread_refusal(
  self,
  viewer: Viewer,
  id: Str,
  thread: Thread,
  action: ThreadAction,
) -> Str? {
  (is_asker, standing) = (thread.asker_id == viewer.id, @standing(id, thread))
  if thread_rules(action, viewer.is_staff, is_asker, standing) is some(reason) { return reason }
  if action is :mark and @has_asked_in(id, thread, viewer.id) {
    return "You asked this, so you're already counted."
  }

  if action is :mark and viewer.start_date is none { return needs_start_date }
  if action is :take_down and thread.is_taken_down() {
    return "This thread has already been taken down."
  }

  if action is :delete and @has_responses(id) {
    return "This has replies or marks now, so it can't be deleted. You can still hide your name."
  }

  if action is :delete and @has_duplicates(id) {
    return "Another question has been merged into this, so it can't be deleted."
  }

  none
}

fn Thread.is_taken_down(self) -> Bool { @retirement?.is_taken_down else false }

fn may_read(viewer: Viewer, thread: Thread) -> Bool {
  not thread.is_taken_down() or viewer.is_staff or thread.asker_id == viewer.id
}

// To someone who may not read it, a thread is no different from one that's been deleted.
fn State.find_thread(self, viewer: Viewer, id: Str) -> Thread? {
  thread = try @threads.get(id)
  if may_read(viewer, thread) { thread } else { none }
}

fn State.thread(self, viewer: Viewer, id: Str) -> Thread {
  @find_thread(viewer, id) else fail calls.not_found("That question has been deleted.")
}

fn Thread.hides_name_from(self, viewer: Viewer) -> Bool {
  @question.hides_name and not viewer.is_staff and @asker_id != viewer.id
}

// Returns the thread if the viewer may do `action` to it.
fn State.thread_for(self, viewer: Viewer, id: Str, action: ThreadAction) -> Thread {
  thread = @thread(viewer, id)
  if @thread_refusal(viewer, id, thread, action) is some(reason) { fail calls.forbidden(reason) }
  thread
}

// Under other words, a pin, a reply, a mark or a merge would seem to say what its maker never
// meant.
fn State.check_may_reword(self, viewer: Viewer, thread_id: Str) {
  if viewer.is_staff { return }
  if @has_pin(thread_id) {
    fail calls.forbidden("This has a pinned answer, {words_are_fixed}")
  }

  if @has_duplicates(thread_id) {
    fail calls.forbidden("Another question has been merged into this, {words_are_fixed}")
  }

  if @marks.count_under(thread_id) > 0 or @has_reply_not_by(thread_id, viewer.id) {
    fail calls.forbidden("Someone else has replied to this or marked it, {words_are_fixed}")
  }
}

const words_are_fixed =
  "so you can't change the question or its details. You can add a reply instead."

// ## Replies

pub type ReplyAction = update | delete | pin

// A pin is the staff's word for an answer, so a hire can't change what's under it.
table reply_rules(action: ReplyAction, is_staff: Bool, is_author: Bool, is_pinned: Bool) -> Str? {
  :pin            | false | _     | _    => only_staff
  :pin or :delete | true  | _     | _    => none
  _               | _     | false | _    => "That isn't your reply."
  _               | false | _     | true => "That answer is pinned. Ask orientation staff to unpin it first."
  _               | _     | _     | _    => none
}

fn reply_refusal(viewer: Viewer, standing: Standing, reply: Reply, action: ReplyAction) -> Str? {
  is_author = reply.author_id == viewer.id
  if reply_rules(action, viewer.is_staff, is_author, reply.is_pinned) is some(reason) {
    return reason
  }

  if action is :update and reply.is_from_staff and not viewer.is_staff {
    return "You wrote that as orientation staff, so you can't edit it now. You can still delete it."
  }

  if action is :update and standing is :retired { return has_been_retired }
  if action is :update and standing is :duplicate { return has_been_merged }
  none
}

// Returns the reply if the viewer may do `action` to it.
fn State.reply_for(self, viewer: Viewer, thread_id: Str, id: Str, action: ReplyAction) -> Reply {
  (some(thread), some(reply)) = (@find_thread(viewer, thread_id), @replies.get((thread_id, id)))
    else fail calls.not_found("That reply has been deleted.")
  standing = @standing(thread_id, thread)
  if reply_refusal(viewer, standing, reply, action) is some(reason) { fail calls.forbidden(reason) }
  reply
}
