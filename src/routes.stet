// The server's routes.
import server/backend
import server/http
import ./account
import ./account_mail
import ./board
import ./errands
import ./my_room
import ./people
import ./reset
import ./rooms
import ./round_plan
import ./state { database }
import ./visits

// To keep one user from filling the server, add `calls_per_tenant` (`stet doc OVERLOAD`).
pub fn config() -> http.Config {
  http.Config {
    logged_params: ["id"],  // The log shows each mutation's id, so it mustn't be a secret.
  }
}

// A file's add_routes serves its queries and mutations.
pub fn add(edit router: backend.Router) {
  account.add_routes(edit router)
  board.add_routes(edit router)
  errands.add_routes(edit router)
  my_room.add_routes(edit router)
  people.add_routes(edit router)
  reset.add_routes(edit router)
  rooms.add_routes(edit router)
  round_plan.add_routes(edit router)
  visits.add_routes(edit router)
  backend.add_sign_out(edit router, database)
  router.background(() => account_mail.send_links(database))
}

// Says who sent each request.
pub fn identify(request: backend.Credentials) -> backend.Identity {
  backend.identify(request, database.members())
}
