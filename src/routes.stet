// The server's routes.
import server/backend
import server/http
import ./account
import ./account_mail
import ./backlog
import ./board
import ./desk
import ./history
import ./offers
import ./people
import ./readers
import ./reset
import ./revising
import ./scheduling
import ./state { database }
import ./translating
import ./worksheets

// To keep one user from filling the server, add `calls_per_tenant` (`stet doc OVERLOAD`).
pub fn config() -> http.Config {
  http.Config {
    logged_params: ["id"],  // The log shows each mutation's id, so it mustn't be a secret.
  }
}

// A file's add_routes serves its queries and mutations.
pub fn add(edit router: backend.Router) {
  account.add_routes(edit router)
  backlog.add_routes(edit router)
  board.add_routes(edit router)
  desk.add_routes(edit router)
  history.add_routes(edit router)
  offers.add_routes(edit router)
  people.add_routes(edit router)
  readers.add_routes(edit router)
  reset.add_routes(edit router)
  revising.add_routes(edit router)
  scheduling.add_routes(edit router)
  translating.add_routes(edit router)
  worksheets.add_routes(edit router)
  backend.add_sign_out(edit router, database)
  database.background(edit router, operator => scheduling.keep_times(operator))
  router.background(() => account_mail.send_codes(database))
  router.background(() => account_mail.send_links(database))
}

// Says who sent each request.
pub fn identify(request: backend.Credentials) -> backend.Identity {
  backend.identify(request, database.members())
}
