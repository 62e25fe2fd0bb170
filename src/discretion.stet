// The proof that packing, starting a race or a leg, or taking a turn copies no secret to where
// others can see it. Outside the private rows, each records only the race's stage and any leg
// that's over, and the stage tells no more than the moves and bites do. privacy.stet goes on from
// there to the replies. None of this runs.
part of turns

import random
import ../share/rulebook { Loot, RoadLength }
import ./deduction { verdict_tells_nothing, was_played }
import ./game { Game }
import ./race { Race }
import ./referee { recorded }
import ./rules
import ./sight { races_match }

// The row has the deadline, and whether the turn plays itself. The races may differ in anything
// that's hidden from some one person. Only the race's people are sent either (privacy.stet).
pub fn stage_tells_nothing(game: Game, one: Race, other: Race, seat: Int, now: Moment) -> Bool {
  proved require races_match(one, other, seat) and game.seats.get(seat)?.user_id is not none
  proved require was_played(one) and was_played(other)
  claim result

  (limits, people) = (game.loot_limits(), game.people())
  prove people.has(seat)
  if one.turn is some(mover) {
    verdict_tells_nothing(one, other, seat, mover, limits, people)
  }

  recorded(game, one, now) == recorded(game, other, now)
}

// Nor does the race itself show another's loot as it starts, say by where the chest is.
pub proof fn gate_tells_nothing(road_length: RoadLength, one: [Loot], other: [Loot], seat: Int) {
  require one.size == other.size and 0 <= seat < one.size and one[seat] == other[seat]
  claim races_match(Race(road_length, one), Race(road_length, other), seat)
}

// `game` is what the race's public row has to hold, apart from its stage and a leg that has just
// ended. A new table won't compile until it's listed here.
spec fn records_only_stage(
  before: State,
  after: State,
  code: Str,
  game: Game,
  now: Moment,
) -> Bool {
  State { names, games, loot, races, earlier_legs, remarks } = after
  race = after.race(code) else return false
  games.row(code) == recorded(game, race, now)
    and identical(names, before.names)
    and every key: (Text, Int) {
      earlier_legs.row(key)
        == if rules.is_at_camp(before, code) and key == (code, game.finished_legs.size) {
          before.race(code)
        } else {
          before.earlier_legs.row(key)
        }
    }
    and identical(remarks, before.remarks)
    and every key: Text {
      key == code
        or (games.row(key) == before.games.row(key) and races.row(key) == before.races.row(key))
    }
    and every key: (Text, Text) {
      loot.row(key)
        == if key.0 == code and (before.races.row(code) is none or rules.is_at_camp(before, code)) {
          none
        } else {
          before.loot.row(key)
        }
    }
}

pub fn move_copies_nothing(
  edit db: State,
  edit tx: Tx,
  code: Text,
  round: Int,
  asked: Move,
  leg: Int,
) {
  claim if succeeds {
    (old db).games.row(code) is some(game) and records_only_stage(old db, db, code, game, tx.now)
  }

  move(edit db, edit tx, code, round, asked, leg)
}

pub fn timer_copies_nothing(edit db: State, edit tx: Tx, code: Str) {
  claim if (old db).games.row(code) is some(game)
      and game.stage is :racing(_, _, due)
      and tx.now >= due {
    records_only_stage(old db, db, code, game, tx.now)
  } else {
    identical(db, old db)
  }

  play_overdue(edit db, edit tx, code)
}

pub fn camp_timer_copies_nothing(edit db: State, edit tx: Tx, code: Str) {
  claim if (old db).games.row(code) is some(game)
      and game.stage is :camping(due)
      and tx.now >= due {
    records_only_stage(
      old db,
      db,
      code,
      setting_off(game, (old db).unpacked_ids(code, game)),
      tx.now,
    )
  } else {
    identical(db, old db)
  }

  break_overdue_camp(edit db, edit tx, code)
}

// The coming order and who hasn't packed are both shown at camp.
spec fn setting_off(game: Game, drawn_ids: List<Text>) -> Game {
  Game { ..game, seats: game.coming_order(), drawn_ids }
}

pub fn packing_copies_nothing(edit db: State, edit tx: Tx, code: Text, loot: Loot, leg: Int) {
  claim if succeeds and (old db).games.row(code) is some(game) {
    if db.games.row(code)?.is_packing() == true {
      identical(db, State { ..old db, loot: db.loot })
        and db.loot.differs_only_at(old db.loot, (code, tx.user_id))
    } else {
      records_only_stage(old db, db, code, setting_off(game, []), tx.now)
    }
  }

  lobby.pack(edit db, edit tx, code, loot, leg)
}

// Returns the game with its seats in the order that the seed alone gives.
pub fn start_copies_nothing(
  edit db: State,
  edit tx: Tx,
  user: User,
  code: Text,
  seed: Int,
) -> Game {
  claim if succeeds { records_only_stage(old db, db, code, result, tx.now) }
  claim if succeeds { db.saved_race(code)?.seed == seed }

  var game = access.hosted_lobby(db, tx.user_id, code), rng = random.new(seed)
  rng.shuffle(edit game.seats)
  Start { code, seed }.save(user, edit db, edit tx)
  prove (old db).races.row(code) is none
  prove db.games.row(code)?.seats == game.seats
  game
}
