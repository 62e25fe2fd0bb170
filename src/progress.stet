// The proof that a race can go on, since a server that refused every move would keep all of
// `State.rules`. None of this runs. If these claims were on the functions that they call, they'd
// weigh down the proofs of those rules.
part of turns

pub fn fair_move_is_played(
  edit db: State,
  edit tx: Tx,
  code: Text,
  round: Int,
  asked: Move,
  leg: Int,
) {
  claim succeeds == may_move(old db, tx.user_id, code, round, asked, leg)
  claim if succeeds { has_played(old db, db, code, asked) }

  move(edit db, edit tx, code, round, asked, leg)
}

spec fn may_move(db: State, user_id: Str, code: Str, round: Int, move: Move, leg: Int) -> Bool {
  (some(game), some(race)) = (db.games.row(code), db.race(code)) else return false
  :racing(current_round, seat, _) = game.stage else return false
  leg == game.leg()
    and round == current_round
    and game.seat_of(user_id) == seat
    and is_fair(race.road, seat, move)
}

spec fn has_played(before: State, after: State, code: Str, move: Move) -> Bool {
  var race = before.race(code) else return false
  race.take_turn(move) catch _ { return false }
  after.race(code) == race
}

pub fn overdue_turn_is_played(edit db: State, edit tx: Tx, code: Str) {
  claim if is_overdue(old db, code, tx.now) { db.race(code) != (old db).race(code) }

  play_overdue(edit db, edit tx, code)
}

spec fn is_overdue(db: State, code: Str, now: Moment) -> Bool {
  db.games.row(code)?.stage is some(:racing(_, _, due))
    and now >= due
    and db.race(code)?.turn is not none
}
