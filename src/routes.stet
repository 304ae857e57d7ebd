// The server's routes.
import server/backend
import server/http
import ./account
import ./account_mail
import ./announcements
import ./conversations
import ./guardian_mail
import ./households
import ./inbox
import ./league
import ./logins
import ./membership
import ./message_mail
import ./messages
import ./oversight
import ./people
import ./reset
import ./starting
import ./state { database }
import ./team_mail
import ./teams

// To keep one user from filling the server, add `calls_per_tenant` (`stet doc OVERLOAD`).
pub fn config() -> http.Config {
  http.Config {
    logged_params: ["id"],  // The log shows each mutation's id, so it mustn't be a secret.
  }
}

// A file's add_routes serves its queries and mutations.
pub fn add(edit router: backend.Router) {
  account.add_routes(edit router)
  conversations.add_routes(edit router)
  households.add_routes(edit router)
  inbox.add_routes(edit router)
  league.add_routes(edit router)
  logins.add_routes(edit router)
  membership.add_routes(edit router)
  messages.add_routes(edit router)
  oversight.add_routes(edit router)
  people.add_routes(edit router)
  reset.add_routes(edit router)
  starting.add_routes(edit router)
  teams.add_routes(edit router)
  backend.add_sign_out(edit router, database)
  router.background(() => account_mail.send_links(database))
  router.background(() => announcements.send_all())
  router.background(() => guardian_mail.send_all())
  router.background(() => message_mail.send_all())
  router.background(() => team_mail.send_all())
}

// Says who sent each request.
pub fn identify(request: backend.Credentials) -> backend.Identity {
  backend.identify(request, database.members())
}
