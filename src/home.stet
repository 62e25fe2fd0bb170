// The list of a player's own races.
import server/backend { User }
import ../share/rulebook { Terms }
import ./access
import ./account
import ./games { party_of }
import ./state { State }

pub data OpenRace { key code: Text, host: Text, terms: Terms, names: List<Text> }

// Gives the newest first.
export query open_races(user: User, db: State) -> List<OpenRace> {
  var games = access.games_of(db, user.id)
  games.sort_by(((_, game)) => game.opened_at)
  games.reversed().map(((code, game)) => {
    OpenRace {
      code,
      host: account.name_of(db, game.host_id),
      terms: game.terms,
      names: party_of(db, user, code, game).map(companion => companion.name),
    }
  })
}
