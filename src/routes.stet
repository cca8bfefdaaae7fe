// The server's routes.
import server/backend
import server/http
import ./account
import ./account_mail
import ./bench
import ./calendar
import ./cards
import ./desk
import ./history
import ./models
import ./outlook
import ./people
import ./policy
import ./register
import ./reports
import ./reset
import ./schedule
import ./state { database }
import ./trend
import ./trolley

// To keep one user from filling the server, add `calls_per_tenant` (`stet doc OVERLOAD`).
pub fn config() -> http.Config {
  http.Config {
    logged_params: ["id"],  // The log shows each mutation's id, so it mustn't be a secret.
  }
}

// A file's add_routes serves its queries and mutations.
pub fn add(edit router: backend.Router) {
  account.add_routes(edit router)
  bench.add_routes(edit router)
  cards.add_routes(edit router)
  desk.add_routes(edit router)
  history.add_routes(edit router)
  models.add_routes(edit router)
  outlook.add_routes(edit router)
  people.add_routes(edit router)
  policy.add_routes(edit router)
  register.add_routes(edit router)
  reports.add_routes(edit router)
  reset.add_routes(edit router)
  schedule.add_routes(edit router)
  trend.add_routes(edit router)
  trolley.add_routes(edit router)
  backend.add_sign_out(edit router, database)
  router.background(() => calendar.follow_clock())
  router.background(() => account_mail.send_links(database))
}

// Says who sent each request.
pub fn identify(request: backend.Credentials) -> backend.Identity {
  backend.identify(request, database.members())
}
