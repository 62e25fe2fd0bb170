// The proof that starting a race or taking a turn copies no secret to where others can see it.
// Outside the race's private row, each records only the race's stage, and that tells no more than
// the moves and bites do. privacy.stet goes on from there to the replies. None of this runs.
part of turns

import random
import ../share/rulebook { Loot, RoadLength }
import ./game { Game }
import ./race { Race }
import ./referee { recorded }
import ./sight { races_match }

// The stage has the deadline. The races may differ in anything that's hidden from some one seat.
pub proof fn stage_tells_nothing(game: Game, one: Race, other: Race, seat: Int, now: Moment) {
  require races_match(one, other, seat)
  claim recorded(game, one, now) == recorded(game, other, now)
}

// Nor does the race itself show another's loot as it starts, say by where the chest is.
pub proof fn gate_tells_nothing(road_length: RoadLength, one: [Loot], other: [Loot], seat: Int) {
  require one.size == other.size and 0 <= seat < one.size and one[seat] == other[seat]
  claim races_match(Race(road_length, one), Race(road_length, other), seat)
}

// `game` is what the race's public row has to hold, apart from its stage. A new table won't compile
// until it's listed here.
spec fn records_only_stage(
  before: State,
  after: State,
  code: Str,
  game: Game,
  now: Moment,
) -> Bool {
  State { names, games, loot, races, earlier_legs, remarks } = after
  race = after.race(code) else return false
  games.row(code) == recorded(game, race, now)
    and identical(names, before.names)
    and identical(earlier_legs, before.earlier_legs)
    and identical(remarks, before.remarks)
    and every key: Text {
      key == code
        or (games.row(key) == before.games.row(key) and races.row(key) == before.races.row(key))
    }
    and every key: (Text, Text) {
      loot.row(key)
        == if key.0 == code and before.races.row(code) is none {
          none
        } else {
          before.loot.row(key)
        }
    }
}

pub fn move_copies_nothing(
  edit db: State,
  edit tx: Tx,
  code: Text,
  round: Int,
  asked: Move,
  leg: Int,
) {
  claim if succeeds {
    (old db).games.row(code) is some(game) and records_only_stage(old db, db, code, game, tx.now)
  }

  move(edit db, edit tx, code, round, asked, leg)
}

pub fn timer_copies_nothing(edit db: State, edit tx: Tx, code: Str) {
  claim if (old db).games.row(code) is some(game)
      and game.stage is :racing(_, _, due)
      and tx.now >= due {
    records_only_stage(old db, db, code, game, tx.now)
  } else {
    identical(db, old db)
  }

  play_overdue(edit db, edit tx, code)
}

// Returns the game with its seats in the order that the seed alone gives.
pub fn start_copies_nothing(
  edit db: State,
  edit tx: Tx,
  user: User,
  code: Text,
  seed: Int,
) -> Game {
  claim if succeeds { records_only_stage(old db, db, code, result, tx.now) }
  claim if succeeds { db.saved_race(code)?.seed == seed }

  var game = access.hosted_lobby(db, tx.user_id, code), rng = random.new(seed)
  rng.shuffle(edit game.seats)
  Start { code, seed }.save(user, edit db, edit tx)
  prove (old db).races.row(code) is none
  prove db.games.row(code)?.seats == game.seats
  game
}
