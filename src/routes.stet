// The server's routes.
import server/backend
import server/http
import ./account
import ./account_mail
import ./archive
import ./corrections
import ./defects
import ./drafts
import ./examples
import ./forecasts
import ./graders
import ./grading
import ./guide
import ./people
import ./queue
import ./report
import ./reset
import ./retrials
import ./rewrites
import ./state { database }

// To keep one user from filling the server, add `calls_per_tenant` (`stet doc OVERLOAD`).
pub fn config() -> http.Config {
  http.Config {
    logged_params: ["id"],  // The log shows each mutation's id, so it mustn't be a secret.
  }
}

// A file's add_routes serves its queries and mutations.
pub fn add(edit router: backend.Router) {
  account.add_routes(edit router)
  archive.add_routes(edit router)
  corrections.add_routes(edit router)
  defects.add_routes(edit router)
  drafts.add_routes(edit router)
  examples.add_routes(edit router)
  forecasts.add_routes(edit router)
  graders.add_routes(edit router)
  grading.add_routes(edit router)
  guide.add_routes(edit router)
  people.add_routes(edit router)
  queue.add_routes(edit router)
  report.add_routes(edit router)
  reset.add_routes(edit router)
  retrials.add_routes(edit router)
  rewrites.add_routes(edit router)
  backend.add_sign_out(edit router, database)
  router.background(() => account_mail.send_links(database))
}

// Says who sent each request.
pub fn identify(request: backend.Credentials) -> backend.Identity {
  backend.identify(request, database.members())
}
