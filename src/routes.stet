// The server's routes.
import server/backend
import server/http
import ./account
import ./account_mail
import ./canceling
import ./contacts
import ./ledger
import ./my_tours
import ./news
import ./notice_mail
import ./people
import ./pledging
import ./posting
import ./profiles
import ./reset
import ./schedule
import ./state { database }
import ./tours
import ./visits

// To keep one user from filling the server, add `calls_per_tenant` (`stet doc OVERLOAD`).
pub fn config() -> http.Config {
  http.Config {
    logged_params: ["id"],  // The log shows each mutation's id, so it mustn't be a secret.
  }
}

// A file's add_routes serves its queries and mutations.
pub fn add(edit router: backend.Router) {
  account.add_routes(edit router)
  canceling.add_routes(edit router)
  contacts.add_routes(edit router)
  ledger.add_routes(edit router)
  my_tours.add_routes(edit router)
  news.add_routes(edit router)
  people.add_routes(edit router)
  pledging.add_routes(edit router)
  posting.add_routes(edit router)
  profiles.add_routes(edit router)
  reset.add_routes(edit router)
  schedule.add_routes(edit router)
  tours.add_routes(edit router)
  visits.add_routes(edit router)
  backend.add_sign_out(edit router, database)
  router.background(() => account_mail.send_codes(database))
  router.background(() => account_mail.send_links(database))
  router.background(() => notice_mail.send_queued())
}

// Says who sent each request.
pub fn identify(request: backend.Credentials) -> backend.Identity {
  backend.identify(request, database.members())
}
