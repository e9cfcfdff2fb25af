// Every thread in the order of its day, to filter and search.
import server/backend { User }
import ../share/days { Day }
import ../share/search_text { SearchText }
import ../share/topics { Topic }
import ./state { Entry, State, Summary }

pub type Status = current | unanswered | retired

// `from` and `to` are both included. Whatever is none doesn't narrow the list.
pub data Filter {
  search: SearchText = "",
  topic: Topic? = none,
  status: Status = :current,
  from: Day? = none,
  to: Day? = none,
}

pub data DayCount { day: Day, count: Int }

// `calendar` ignores `from` and `to`, so that it can show which other days have something. It
// has a merged thread on each day that it was asked.
pub data Results {
  threads: List<Summary>,
  total: Size,
  page: Size,
  page_count: Size,
  calendar: List<DayCount>,
}

const page_size = 20

// A page that's past the end gives the last one, since the list may have shrunk.
export query list(user: User, db: State, filter: Filter, page: Int) -> Results {
  claim if succeeds { result.threads.all_distinct(thread => thread.id) }

  viewer = db.viewer(user)
  matching = db.search(viewer, filter.search, entry => filter.keeps(entry))
  var found = matching.filter(entry => entry.askings.any(it => filter.has_day(it.day)))
  spec unsorted = found
  prove unsorted.all_distinct(entry => entry.id)
  found.sort_by(entry => (entry.own().day, -entry.marks_by_others))
  proof permutation_distinct(found, unsorted, entry => entry.id)

  page_count = max(1, found.size.ceil_div(page_size))
  shown_page = page.clamp(1, page_count)
  shown = found[(shown_page - 1) * page_size..min(shown_page * page_size, found.size)]
  prove shown.all_distinct(entry => entry.id)
  Results {
    threads: shown.map(entry => db.summary(viewer, entry.id)),
    total: found.size,
    page: shown_page,
    page_count,
    calendar: count_by_day(matching),
  }
}

fn Filter.has_day(self, day: Day) -> Bool { (@from else 0) <= day <= (@to else day) }

fn Filter.keeps(self, entry: Entry) -> Bool {
  has_status = match @status {
    :current => not entry.is_retired
    :unanswered => not entry.is_retired and not entry.is_answered
    :retired => entry.is_retired
  }

  has_status and (@topic is none or @topic == entry.topic)
}

fn count_by_day(entries: [Entry]) -> List<DayCount> {
  var counts = Map<Day, Int>()
  for entry in entries {
    for day in Set.of(entry.askings.map(it => it.day)) { counts.get_or_insert(day, 0) += 1 }
  }

  counts.map((day, count) => DayCount { day, count })
}
