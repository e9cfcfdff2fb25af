// Threads that may already answer what someone is typing.
import text_search
import server/backend { User }
import ./state { Entry, State, Summary, Title, Viewer }

const max_suggestions = 4

// These are in so many questions that sharing one says nothing.
const common_words = """
  about all and any anyone are but can could did does for from get got has have here how into its just
  know need not our out should still that the their there they this was what when where which who why
  will with would you your
  """

export query to(user: User, db: State, title: Title) -> List<Summary> {
  viewer = db.viewer(user)
  var matches = entries_like(db, viewer, title)
  matches.truncate(max_suggestions)
  matches.map(entry => db.summary(viewer, entry.id))
}

// Those with the most words in common come first, and then the most marked. A merged thread goes by
// the closest of its questions.
pub fn entries_like(db: State, viewer: Viewer, title: Str) -> List<Entry> {
  typed = key_words(title).filter(word => not common_words.words().any(common => common == word))
  var matches = db.entries(viewer).filter_map(entry => {
    if entry.is_retired { return none }
    counts = entry.askings.map(it => count_shared(typed, db.question(viewer, it.id).title))
    shared = counts.max() else panic("every thread has a question")
    if shared == 0 { none } else { (shared, copy entry) }
  })

  matches.sort_by(((shared, entry)) => (-shared, -entry.marks_by_others))
  matches.map(((_, entry)) => entry)
}

fn count_shared(typed: [Text], title: Str) -> Int {
  words = key_words(title)
  typed.count(word => words.any(other => are_alike(word, other)))
}

// The words of three letters or more, without case, accents or punctuation.
fn key_words(title: Str) -> List<Text> {
  var spaced = ""
  for character in text_search.fold(title).chars {
    is_separator = character is ' '..='/' | ':'..='@' | '’' | '“' | '”'
    spaced.push_char(if is_separator { ' ' } else { character })
  }

  spaced.words().list().filter(word => word.size >= 3).map(word => Text(word))
}

// "Park" is like "parking". That's crude, but a stray suggestion costs little.
fn are_alike(word: Str, other: Str) -> Bool {
  word == other
    or (min(word.size, other.size) >= 4 and (word.starts_with(other) or other.starts_with(word)))
}

expect key_words("Where's the Café, (or “canteen”)?") == ["where", "the", "cafe", "canteen"]
