// The server's routes.
import server/backend
import server/http
import server/jobs
import ./account
import ./account_mail
import ./games
import ./home
import ./lobby
import ./people
import ./rematch
import ./reset
import ./state { database }
import ./talk
import ./turns

pub fn config() -> http.Config {
  http.Config {
    logged_params: ["id"],  // The log shows each mutation's id, so it mustn't be a secret.
  }
}

// A file's add_routes serves its queries and mutations.
pub fn add(edit router: backend.Router) {
  account.add_routes(edit router)
  games.add_routes(edit router)
  home.add_routes(edit router)
  lobby.add_routes(edit router)
  people.add_routes(edit router)
  rematch.add_routes(edit router)
  reset.add_routes(edit router)
  talk.add_routes(edit router)
  turns.add_routes(edit router)
  backend.add_sign_out(edit router, database)
  router.background(() => {
    jobs.when_due(database, db => db.games.times(it => it.turn_due), turns.play_overdue)
  })

  router.background(() => {
    jobs.when_due(database, db => db.games.times(it => it.camp_due), turns.break_overdue_camp)
  })

  router.background(() => account_mail.send_codes(database))
  router.background(() => account_mail.send_links(database))
}

// Says who sent each request.
pub fn identify(request: backend.Credentials) -> backend.Identity {
  backend.identify(request, database.members())
}
