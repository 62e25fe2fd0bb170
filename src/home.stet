// A player's own races: those that are still going, and their record in the rest.
import fields
import server/backend { User }
import ../share/rulebook { Terms, is_winning }
import ./access
import ./game { Game }
import ./games { Companion, party_of }
import ./naming
import ./state { State }

// The most pressing comes first.
pub type Status = my_turn | time_to_pack | needs_packing | racing | camping | gathering

pub data OpenRace {
  key code: Text,
  host: Text,
  terms: Terms,
  party: List<Companion>,
  status: Status,
}

export query open_races(user: User, db: State) -> List<OpenRace> {
  var games = access.games_of(db, user.id)
  games.retain(((_, game)) => game.stage is not :finished(_, _))
  games.sort_by(((_, game)) => -game.opened_at.ms())
  games.map(((code, game)) => open_race(db, user, code, game)).sorted_by(race => Int(race.status))
}

fn open_race(db: State, user: User, code: Str, game: Game) -> OpenRace {
  party = party_of(db, user, code, game)
  must_pack = party.any(it => it.is_me and not it.is_packed)
  status: Status = match game.stage {
    :racing(_, seat, _) if party[seat].is_me and not game.turn_plays_itself => :my_turn
    :racing(_, _, _) => :racing
    :camping(_) => if must_pack { :time_to_pack } else { :camping }
    else => if must_pack { :needs_packing } else { :gathering }
  }

  OpenRace { code, host: naming.name_in(db, game, game.host_id), terms: game.terms, party, status }
}

pub data PastRace {
  code: Text,
  host: Text,
  terms: Terms,
  finished_at: Moment,
  haul: Int,
  has_won: Bool,
  winners: Text,
}

pub PastRace is fields.Fields

// The totals cover every race that the player has finished, and `latest` only the newest.
pub data Record { races: Int, wins: Int, coins: Int, latest: List<PastRace> }

const max_listed = 50

export query record(user: User, db: State) -> Record {
  var past = access.games_of(db, user.id).filter_map(((code, game)) => finish_of(user, code, game))
  past.sort_by(finish => -finish.at.ms())
  Record {
    races: past.size,
    wins: past.count(finish => is_winning(finish.haul, finish.hauls)),
    coins: past.sum(finish => finish.haul),
    // Names take longer to work out, so that's only done for the races that are listed.
    latest: past[..min(past.size, max_listed)].map(finish => past_race(db, finish)),
  }
}

// `haul` is the user's own.
data Finish { code: Text, game: Game, at: Moment, hauls: List<Int>, haul: Int }

fn finish_of(user: User, code: Str, game: Game) -> Finish? {
  :finished(hauls, at) = game.stage else return none
  seat = game.seat_of(user.id) else panic("a player has a seat in each of their races")
  Finish { code, game, at, hauls, haul: hauls[seat] }
}

fn past_race(db: State, finish: Finish) -> PastRace {
  Finish { code, game, at, hauls, haul } = finish
  names = naming.traveler_names(db, game)
  PastRace {
    code,
    host: naming.name_among(db, game, names, game.host_id),
    terms: game.terms,
    finished_at: at,
    haul,
    has_won: is_winning(haul, hauls),
    winners: winners_among(names, hauls),
  }
}

fn winners_among(names: [Text], hauls: [Int]) -> Text {
  var winners = List<Text>()
  for seat, name in names {
    if is_winning(hauls[seat], hauls) { winners.push(name) }
  }

  if winners.is_empty() { "The chest" } else { winners.join(", ") }
}
