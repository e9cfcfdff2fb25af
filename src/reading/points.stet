// The questions and marks that the staff's chart counts.
part of state

// A question or a mark, as the chart counts it. `thread_id` is its main thread's.
pub data Point { thread_id: Text, day: Day }

// Newest first.
pub fn State.question_points(self, _staff: backend.Staff) -> List<Point> {
  // There's one point for each question, on its writer's day.
  claim is_permutation(result.map(point => (point.thread_id, some(point.day))), @saved_questions())

  var rows = @threads.all().to_list()
  rows.sort_by(((_, thread)) => -thread.asked_time().micros())
  points = rows.map(((id, thread)) => Point { thread_id: @main_id(id), day: @thread_day(thread) })
  proof permutation_map(rows, @threads.entries(), row => (@main_of(row.0), @filed_day(row.0)))
  prove points.map(point => (point.thread_id, some(point.day)))
    == rows.map(row => (@main_of(row.0), @filed_day(row.0)))
  points
}

pub fn State.mark_points(self, _staff: backend.Staff) -> List<Point> {
  // There's one point for each mark that counts, on its reader's day.
  claim result.map(point => (point.thread_id, some(point.day))) == @saved_marks()

  @all_counted_marks().map((((thread_id, reader_id), mark)) => Point {
    thread_id: @main_id(thread_id),
    day: @mark_day(reader_id, mark),
  })
}
