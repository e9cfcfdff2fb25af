// Every thread in the order of its day, to filter and search.
import text_search
import server/backend { User }
import ../share/days { Day }
import ../share/topics { Topic }
import ./state { Entry, State, Summary }

pub type Status = current | unanswered | retired

pub type SearchText = Text where it.char_count() <= 200, "Search for up to 200 characters."

// `from` and `to` are both included. Whatever is none doesn't narrow the list.
pub data Filter {
  search: SearchText = "",
  topic: Topic? = none,
  status: Status = :current,
  from: Day? = none,
  to: Day? = none,
}

pub data DayCount { day: Day, count: Int }

// `calendar` ignores `from` and `to`, so that it can show which other days have something.
pub data Results {
  threads: List<Summary>,
  total: Size,
  page: Size,
  page_count: Size,
  calendar: List<DayCount>,
}

const page_size = 20

// A page that's past the end gives the last one, since the list may have shrunk.
export query list(user: User, db: State, filter: Filter, page: Int) -> Results {
  viewer = db.viewer(user)
  words = text_search.fold(filter.search).words().list().map(word => Text(word))
  matching =
    db.entries(viewer).filter(entry => filter.keeps(entry) and db.mentions(viewer, entry.id, words))
  var found =
    matching.filter(entry => (filter.from else 0) <= entry.day <= (filter.to else entry.day))
  found.sort_by(entry => (entry.day, -entry.marks_by_others))

  page_count = max(1, found.size.ceil_div(page_size))
  shown_page = page.clamp(1, page_count)
  shown = found[(shown_page - 1) * page_size..min(shown_page * page_size, found.size)]
  Results {
    threads: shown.map(entry => db.summary(viewer, entry.id)),
    total: found.size,
    page: shown_page,
    page_count,
    calendar: count_by_day(matching),
  }
}

fn Filter.keeps(self, entry: Entry) -> Bool {
  has_status = match @status {
    :current => not entry.is_retired
    :unanswered => not entry.is_retired and entry.reply_count == 0
    :retired => entry.is_retired
  }

  has_status and (@topic is none or @topic == entry.topic)
}

fn count_by_day(entries: [Entry]) -> List<DayCount> {
  var counts = Map<Day, Int>()
  for entry in entries { counts.get_or_insert(entry.day, 0) += 1 }
  counts.map((day, count) => DayCount { day, count })
}
