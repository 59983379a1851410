// The server's routes.
import system
import server/backend
import server/http
import ./account
import ./account_mail
import ./moves
import ./passes
import ./people
import ./pond_tests
import ./ponds
import ./quarantines
import ./releases
import ./reset
import ./schedule
import ./state { database }
import ./tour
import ./traces
import ./visit_mail
import ./visits

pub fn config() -> http.Config {
  http.Config {
    logged_params: ["id"],  // The log shows each mutation's id, so it mustn't be a secret.
  }
}

// A change to the farm rewrites every route that it affects, and mustn't be refused for how many
// ponds the dealers have asked for. Nor must a keeper's removal, for how many people she has
// invited. Only the staff can call the exports that have these limits.
const wide_limits = http.Options { memory: system.no_limit, cpu: 60s }

// A file's add_routes serves its queries and mutations.
pub fn add(edit router: backend.Router) {
  account.add_routes(edit router)
  passes.add_routes(edit router)
  reset.add_routes(edit router)
  schedule.add_routes(edit router)
  tour.add_routes(edit router)
  traces.add_routes(edit router)
  visits.add_routes(edit router)
  router.with(wide_limits, group => {
    moves.add_routes(edit group)
    people.add_routes(edit group)
    pond_tests.add_routes(edit group)
    ponds.add_routes(edit group)
    quarantines.add_routes(edit group)
    releases.add_routes(edit group)
  })

  backend.add_sign_out(edit router, database)
  router.background(() => account_mail.send_links(database))
  router.background(() => visit_mail.send_notices())
}

// Says who sent each request.
pub fn identify(request: backend.Credentials) -> backend.Identity {
  backend.identify(request, database.members())
}
