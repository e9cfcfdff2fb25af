// How long a search may be, which the server and both search boxes go by.
import json

// In characters, and not bytes.
pub const max_length = 200

pub type SearchText = Text where it.char_count() <= max_length, "Search for up to 200 characters."

// A `where` has to spell out its message, so the page takes it from there as it's built.
pub const too_long: Text = refusal_of("x".repeat(max_length + 1))

fn refusal_of(search: Text) -> Text {
  _ = json.decode<SearchText>(json.encode(search)) catch e { return "{e.reason}" }
  panic("that search isn't too long")
}

expect too_long.contains(" {max_length} ")
