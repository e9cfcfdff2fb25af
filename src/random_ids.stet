// Everyone in the forum is sent the ids of threads and replies. So they're random, and don't come
// from `tx.new_id()`, which begins with the time and would give away the date behind a hidden name.
import codec

pub fn draw() -> Text { codec.hex(Random.bytes(9)) }

// ## Ids from earlier releases
// Those had 14 hex digits of time, and then 18 random ones. The store drops the time as it starts.

// Returns none if this isn't such an id.
pub fn upgrade(old_id: Text) -> Text? {
  if old_id.size != 32 { return none }
  Text(try old_id.bytes[14..].utf8())
}

// For the thread's id in the key of a reply or a mark.
pub fn upgrade_pair(old_key: (Text, Text)) -> (Text, Text)? { (try upgrade(old_key.0), old_key.1) }

// For a reply's own id.
pub fn upgrade_reply(old_key: (Text, Text)) -> (Text, Text)? { (old_key.0, try upgrade(old_key.1)) }

// A link that someone has kept may have either kind.
pub fn from_link(id: Text) -> Text { upgrade(id) else id }

test from_link {
  "0668a13e0e071094d453827a0d66179c" => "94d453827a0d66179c"
  "94d453827a0d66179c"               => "94d453827a0d66179c"
  "0668a13e0e071é4d453827a0d66179c"  => "0668a13e0e071é4d453827a0d66179c"
}
