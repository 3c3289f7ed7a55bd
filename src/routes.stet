// The server's routes.
import server/backend
import server/http
import ./account
import ./account_mail
import ./alerts
import ./cases
import ./hiding
import ./notices
import ./people
import ./posts
import ./queues
import ./quotes
import ./repairs
import ./reports
import ./reset
import ./reviews
import ./search
import ./state { database }
import ./topics

pub fn config() -> http.Config {
  http.Config {
    logged_params: ["id"],  // The log shows each mutation's id, so it mustn't be a secret.
  }
}

// A file's add_routes serves its queries and mutations.
pub fn add(edit router: backend.Router) {
  account.add_routes(edit router)
  cases.add_routes(edit router)
  hiding.add_routes(edit router)
  people.add_routes(edit router)
  posts.add_routes(edit router)
  queues.add_routes(edit router)
  quotes.add_routes(edit router)
  repairs.add_routes(edit router)
  reports.add_routes(edit router)
  reset.add_routes(edit router)
  reviews.add_routes(edit router)
  search.add_routes(edit router)
  topics.add_routes(edit router)
  backend.add_sign_out(edit router, database)
  router.background(() => account_mail.send_codes(database))
  router.background(() => account_mail.send_links(database))
  router.background(() => notices.send_all())
  router.background(() => notices.remind_all())
  router.background(() => alerts.send_all())
  router.background(() => alerts.end_quiet_hours())
}

// Says who sent each request.
pub fn identify(request: backend.Credentials) -> backend.Identity {
  backend.identify(request, database.members())
}
