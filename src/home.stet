// A player's own races: those that are still going, and their record in the rest.
import fields
import server/backend { User }
import ../share/rulebook { Terms, is_winning }
import ./access
import ./account
import ./game { Game }
import ./games { Companion, party_of }
import ./state { State }

// The most pressing comes first.
pub type Status = my_turn | needs_packing | racing | gathering

pub data OpenRace {
  key code: Text,
  host: Text,
  terms: Terms,
  party: List<Companion>,
  status: Status,
}

export query open_races(user: User, db: State) -> List<OpenRace> {
  var games = access.games_of(db, user.id)
  games.retain(((_, game)) => game.stage is not :finished(_, _))
  games.sort_by(((_, game)) => -game.opened_at.ms())
  games.map(((code, game)) => open_race(db, user, code, game)).sorted_by(race => Int(race.status))
}

fn open_race(db: State, user: User, code: Str, game: Game) -> OpenRace {
  party = party_of(db, user, code, game)
  status: Status = match game.stage {
    :racing(_, seat, _) if party[seat].is_me => :my_turn
    :racing(_, _, _) => :racing
    else => if party.any(it => it.is_me and not it.is_packed) { :needs_packing } else { :gathering }
  }

  OpenRace { code, host: account.name_of(db, game.host_id), terms: game.terms, party, status }
}

pub data PastRace {
  code: Text,
  host: Text,
  finished_at: Moment,
  haul: Int,
  has_won: Bool,
  winners: Text,
}

pub PastRace is fields.Fields

// The totals cover every race that the player has finished, and `latest` only the newest.
pub data Record { races: Int, wins: Int, coins: Int, latest: List<PastRace> }

const max_listed = 50

export query record(user: User, db: State) -> Record {
  // privacy.stet can follow `db` through a `map`, but not through a `filter_map`.
  races = access.games_of(db, user.id).map(((code, game)) => past_race(db, user, code, game))
  var past = races.filter_map(race => race)
  past.sort_by(race => -race.finished_at.ms())
  Record {
    races: past.size,
    wins: past.count(race => race.has_won),
    coins: past.sum(race => race.haul),
    latest: past[..min(past.size, max_listed)],
  }
}

fn past_race(db: State, user: User, code: Str, game: Game) -> PastRace? {
  :finished(hauls, finished_at) = game.stage else return none
  seat = game.seat_of(user.id) else panic("a player has a seat in each of their races")
  haul = hauls[seat]
  PastRace {
    code,
    host: account.name_of(db, game.host_id),
    finished_at,
    haul,
    has_won: is_winning(haul, hauls),
    winners: winners_among(party_of(db, user, code, game), hauls),
  }
}

fn winners_among(party: [Companion], hauls: [Int]) -> Text {
  var winners = List<Text>()
  for seat, companion in party {
    if is_winning(hauls[seat], hauls) { winners.push(companion.name) }
  }

  if winners.is_empty() { "The chest" } else { winners.join(", ") }
}
