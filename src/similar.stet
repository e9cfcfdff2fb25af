// Threads that may already answer what someone is typing.
import text_search
import unicode
import server/backend { User }
import ./state { Entry, State, Summary, Title, Viewer }

const max_suggestions = 4

// These are in so many questions that sharing one says nothing.
const common_words = """
  about all and any anyone are but can could did does for from get got has have here how into its just
  know need not our out should still that the their there they this was what when where which who why
  will with would you your
  """

export query to(user: User, db: State, title: Title) -> List<Summary> {
  viewer = db.viewer(user)
  var matches = entries_like(db, viewer, title)
  matches.truncate(max_suggestions)
  matches.map(entry => db.summary(viewer, entry.id))
}

// The same title comes first, then those with the most words in common, and then the most marked.
// A merged thread goes by the closest of its questions.
pub fn entries_like(db: State, viewer: Viewer, title: Str) -> List<Entry> {
  typed = key_words(title).filter(word => not is_common(word))
  bare = bare_title(title)
  var matches = db.entries(viewer).filter_map(entry => {
    if entry.is_retired { return none }
    scores = entry.askings.map(it => {
      other = db.question(viewer, it.id).title
      (bare_title(other) == bare, count_shared(typed, other))
    })

    (is_same, shared) = scores.max() else panic("every thread has a question")
    if is_same or shared > 0 { (is_same, shared, copy entry) } else { none }
  })

  matches.sort_by(((is_same, shared, entry)) => (not is_same, -shared, -entry.marks_by_others))
  matches.map(((_, _, entry)) => entry)
}

// Without case, accents, spacing or punctuation. Symbols stay, so £5 isn't €5.
fn bare_title(title: Str) -> Text {
  var bare = ""
  for character in text_search.fold(title).chars {
    is_symbol =
      unicode.category(character) is :math_symbol | :currency_symbol | :other_symbol | :other_number
    if is_symbol or is_in_word(character) { bare.push_char(character) }
  }

  bare
}

fn count_shared(typed: [Text], title: Str) -> Int {
  words = key_words(title)
  typed.count(word => words.any(other => are_alike(word, other)))
}

// The words that can be shared. Punctuation may be between two words or inside one, as in "Wi-Fi"
// or "U.S.A.", so it's read both ways.
fn key_words(title: Str) -> List<Text> {
  var keys = List<Text>()
  for written in unicode.words(title) {
    parts = unicode.split_where(written, it => not is_in_word(it)).filter(it => not it.is_empty())
    for at, part in parts {
      add_key(edit keys, part)
      if at > 0 and may_be_one_word(parts[at - 1], part) {
        add_key(edit keys, parts[at - 1] + part)
      }
    }

    if parts.size > 2 and parts.all(it => it.char_count() == 1) {
      add_key(edit keys, parts.join(""))
    }
  }

  keys
}

fn add_key(edit keys: List<Text>, word: Str) {
  if key_of(word) is some(key) { keys.push(key) }
}

fn is_in_word(character: Char) -> Bool {
  unicode.is_word_char(character) and not unicode.is_default_ignorable(character)
}

// Joined up, "I've" or "when/where" would seem to be a word that's worth sharing.
fn may_be_one_word(first: Str, second: Str) -> Bool {
  not is_common(first.lower_ascii()) and second is not "s" | "t" | "d" | "m" | "ll" | "re" | "ve"
}

fn is_common(word: Str) -> Bool { common_words.words().any(common => common == word) }

// A word without case or accents, or none if it's too short to count. Two capitals stay as
// capitals, so "IT" is never "it". In a script that has no case, such as Chinese, a short word may
// say a lot.
fn key_of(word: Str) -> Text? {
  folded = text_search.fold(word)
  length = folded.char_count()
  if length >= 3 { return folded }
  if not folded.chars.any(unicode.is_lower) {
    return if folded.size >= 3 { folded } else { none }
  }

  is_in_capitals = folded.chars.all(unicode.is_letter) and not word.chars.any(unicode.is_lower)
  if length == 2 and is_in_capitals { unicode.upper(folded) } else { none }
}

// "Park" is like "parking". That's crude, but a stray suggestion costs little.
fn are_alike(word: Str, other: Str) -> Bool {
  word == other
    or (min(word.size, other.size) >= 4 and (word.starts_with(other) or other.starts_with(word)))
}

expect key_words("Where's the Café, (or “canteen”)?") == ["where", "the", "cafe", "canteen"]
expect key_words("H.R. e-mail, is it OK?") == ["HR", "mail", "email", "OK"]
expect key_words("I've when/where V.P.N.") == ["when", "where", "VP", "PN", "vpn"]

expect key_words("На «ИТ» 「工资」 E\u{301}U ❤️pay\u{ad}day")
  == ["ИТ", "工资", "EU", "pay", "day", "payday"]

expect bare_title("¿Cuándo, £5?") == "cuando£5"
