// The server's routes.
import server/backend
import server/http
import server/jobs
import ./account
import ./account_mail
import ./board
import ./closing
import ./days
import ./departures
import ./hours
import ./leftovers
import ./nights
import ./people
import ./presence
import ./question_mail
import ./questions
import ./reset
import ./setup
import ./state { database }
import ./visits

// To keep one user from filling the server, add `calls_per_tenant` (`stet doc OVERLOAD`).
pub fn config() -> http.Config {
  http.Config {
    logged_params: ["id"],  // The log shows each mutation's id, so it mustn't be a secret.
  }
}

// A file's add_routes serves its queries and mutations.
pub fn add(edit router: backend.Router) {
  account.add_routes(edit router)
  board.add_routes(edit router)
  closing.add_routes(edit router)
  departures.add_routes(edit router)
  hours.add_routes(edit router)
  leftovers.add_routes(edit router)
  nights.add_routes(edit router)
  people.add_routes(edit router)
  presence.add_routes(edit router)
  questions.add_routes(edit router)
  reset.add_routes(edit router)
  setup.add_routes(edit router)
  visits.add_routes(edit router)
  backend.add_sign_out(edit router, database)
  router.background(
    () => jobs.when_due(database, db => db.open_days.times(it => it.ends), days.end)
  )
  router.background(() => account_mail.send_codes(database))
  router.background(() => account_mail.send_links(database))
  router.background(() => question_mail.send_letters())
}

// Says who sent each request.
pub fn identify(request: backend.Credentials) -> backend.Identity {
  backend.identify(request, database.members())
}
