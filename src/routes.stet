// The server's routes.
import server/backend
import server/http
import ./account
import ./account_mail
import ./board
import ./crews
import ./leading
import ./overdue_mail
import ./people
import ./planning
import ./records
import ./relieving
import ./reset
import ./state { database }
import ./stoking
import ./wake_up_mail
import ./waking

// To keep one user from filling the server, add `calls_per_tenant` (`stet doc OVERLOAD`).
pub fn config() -> http.Config {
  http.Config {
    logged_params: ["id"],  // The log shows each mutation's id, so it mustn't be a secret.
  }
}

// A file's add_routes serves its queries and mutations.
pub fn add(edit router: backend.Router) {
  account.add_routes(edit router)
  board.add_routes(edit router)
  crews.add_routes(edit router)
  leading.add_routes(edit router)
  people.add_routes(edit router)
  planning.add_routes(edit router)
  records.add_routes(edit router)
  relieving.add_routes(edit router)
  reset.add_routes(edit router)
  stoking.add_routes(edit router)
  waking.add_routes(edit router)
  backend.add_sign_out(edit router, database)
  router.background(() => account_mail.send_codes(database))
  router.background(() => account_mail.send_links(database))
  wake_up_mail.run_in_background(edit router)
  overdue_mail.run_in_background(edit router)
}

// Says who sent each request.
pub fn identify(request: backend.Credentials) -> backend.Identity {
  backend.identify(request, database.members())
}
