// The proof that a race can go on, since a server that refused every move would keep all of
// `State.rules`. None of this runs. If these claims were on the functions that they call, they'd
// weigh down the proofs of those rules.
part of turns

import ./lobby

pub fn fair_move_is_played(
  edit db: State,
  edit tx: Tx,
  code: Text,
  round: Int,
  asked: Move,
  leg: Int,
) {
  claim succeeds == may_move(old db, tx.user_id, code, round, asked, leg)
  claim if succeeds { has_played(old db, db, code, asked) }

  move(edit db, edit tx, code, round, asked, leg)
}

spec fn may_move(db: State, user_id: Str, code: Str, round: Int, move: Move, leg: Int) -> Bool {
  (some(game), some(race)) = (db.games.row(code), db.race(code)) else return false
  :racing(current_round, seat, _) = game.stage else return false
  leg == game.leg()
    and round == current_round
    and game.seat_of(user_id) == seat
    and is_fair(race.road, seat, move)
}

spec fn has_played(before: State, after: State, code: Str, move: Move) -> Bool {
  var race = before.race(code) else return false
  race.take_turn(move) catch _ { return false }
  after.race(code) == race
}

pub fn overdue_turn_is_played(edit db: State, edit tx: Tx, code: Str) {
  claim if is_overdue(old db, code, tx.now) { db.race(code) != (old db).race(code) }

  play_overdue(edit db, edit tx, code)
}

spec fn is_overdue(db: State, code: Str, now: Moment) -> Bool {
  db.games.row(code)?.stage is some(:racing(_, _, due))
    and now >= due
    and db.race(code)?.turn is not none
}

// A server that let no turn play itself would keep those rules too.
pub fn lonely_turn_plays_itself(game: Game, race: Race, now: Moment, mover: Int) -> Game {
  proved require race.turn == mover and game.seats.get(mover)?.user_id is not none
  proved require every other: Int { not race.road.is_within_reach(mover, other) }
  claim result.turn_plays_itself

  recorded(game, race, now)
}

// The leg starts just when nobody else is still to pack, and then with the loot that was asked for.
pub fn last_to_pack_starts_the_leg(edit db: State, edit tx: Tx, code: Text, loot: Loot, leg: Int) {
  claim if succeeds and (old db).games.row(code) is some(game) {
    has_set_off(db, code)
      == (game.stage is :camping(_) and every seat in game.seats {
        seat.user_id == tx.user_id or (old db).is_packed(code, seat)
      })
  }

  claim if succeeds and has_set_off(db, code) { carries(db, code, tx.user_id, loot) }

  lobby.pack(edit db, edit tx, code, loot, leg)
}

spec fn has_set_off(db: State, code: Str) -> Bool {
  db.games.row(code)?.stage is some(:racing(_, _, _))
}

spec fn carries(db: State, code: Str, user_id: Str, loot: Loot) -> Bool {
  (some(game), some(race)) = (db.games.row(code), db.race(code)) else return false
  every i, seat in game.seats {
    if seat.user_id == user_id { race.loots()[i] == loot }
  }
}

pub fn overdue_camp_is_broken(edit db: State, edit tx: Tx, code: Str) {
  claim if (old db).games.row(code)?.stage is some(:camping(due)) and tx.now >= due {
    has_set_off(db, code)
  }

  break_overdue_camp(edit db, edit tx, code)
}
