// The server's routes.
import server/backend
import server/http
import ./account
import ./account_mail
import ./browse
import ./confusion
import ./curation
import ./date_requests
import ./desk
import ./front_page
import ./journal
import ./marks
import ./merging
import ./people
import ./replies
import ./reset
import ./similar
import ./start_dates
import ./state { database }
import ./threads
import ./time_zone

pub fn config() -> http.Config {
  http.Config {
    logged_params: ["id"],  // The log shows each mutation's id, so it mustn't be a secret.
  }
}

// A file's add_routes serves its queries and mutations.
pub fn add(edit router: backend.Router) {
  account.add_routes(edit router)
  browse.add_routes(edit router)
  confusion.add_routes(edit router)
  curation.add_routes(edit router)
  date_requests.add_routes(edit router)
  desk.add_routes(edit router)
  front_page.add_routes(edit router)
  journal.add_routes(edit router)
  marks.add_routes(edit router)
  merging.add_routes(edit router)
  people.add_routes(edit router)
  replies.add_routes(edit router)
  reset.add_routes(edit router)
  similar.add_routes(edit router)
  start_dates.add_routes(edit router)
  threads.add_routes(edit router)
  time_zone.add_routes(edit router)
  backend.add_sign_out(edit router, database)
  router.background(() => account_mail.send_codes(database))
  router.background(() => account_mail.send_links(database))
}

// Says who sent each request.
pub fn identify(request: backend.Credentials) -> backend.Identity {
  backend.identify(request, database.members())
}
