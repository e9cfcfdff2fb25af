// The company's time zone, in which each hire's day changes at midnight.
import calls { Edit }
import tzdata
import server/backend { Staff }
import ./state { State }

export query current(_: Staff, db: State) -> Text { db.time_zone }

export query choices(_: Staff) -> List<Text> { tzdata.names() }

export mutation set(_: Staff, edit db: State, name: Edit<Text>) -> Text {
  chosen = name.over(db.time_zone)
  if tzdata.load(chosen) is none { fail calls.invalid("Choose a time zone from the list.") }
  db.time_zone = chosen
  chosen
}
