// What the search boxes under "Questions" and in "Merge" share.
//
// The server refuses a search that's too long, and a live query can't be skipped. So a box keeps
// all that was typed, sends just what fits, and shows a message in place of that answer.
import ../../share/search_text { SearchText, max_length }

pub const placeholder = "Search questions, replies and names"

pub fn what_fits(search: Str) -> SearchText { search.first_chars(max_length) }

// `answer` is the server's to `what_fits`, and is no answer to a search that was cut short.
pub fn answer_to<T: Copy>(search: Str, answer: T?) -> T? {
  if is_too_long(search) { none } else { answer }
}

pub view TooLongNotice(search: Str) {
  if is_too_long(search) {
    <div class="alert warning" role="status">{search_text.too_long}</div>
  }
}

fn is_too_long(search: Str) -> Bool { search.char_count() > max_length }
