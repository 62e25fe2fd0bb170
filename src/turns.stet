// Starting a race, and taking turns in it.
part discretion
part progress

import calls
import server/backend { After, Tx, User }
import ../share/rulebook { Move }
import ./access
import ./referee
import ./road { BadMove, is_fair }
import ./rules
import ./state { State }

export mutation start(_user: User, code: Text) -> After<Start, ()> {
  After(Start { code, seed: Random.below(Int.max_value()) })
}

data Start { code: Text, seed: Int }

Start is backend.Change {
  fn save(self, _user: User, edit db: State, edit tx: Tx) {
    claim succeeds == may_start(old db, tx.user_id, @code)
    claim if succeeds { db.race(@code) is not none }

    // This keeps the proofs of `State.rules` short.
    claim if succeeds {
      db.games.differs_only_at(old db.games, @code)
        and (old db).games.row(@code) is some(was)
        and db.games.row(@code) is some(next)
        and referee.has_same_party(was, next)
        and rules.gives_whole_time(next, tx.now)
        and rules.leaves_the_choice(next, db.races.row(@code))
    }

    game = access.hosted_lobby(db, tx.user_id, @code)
    referee.set_off(edit db, @code, game, @seed, tx.now)
  }
}

spec fn may_start(db: State, user_id: Str, code: Str) -> Bool {
  game = db.games.row(code) else return false
  db.is_gathering(code)
    and game.host_id == user_id
    and db.has_player(code, user_id)
    and game.seats.size >= (if game.terms.legs is none { 2 } else { 3 })
    and every seat in game.seats {
      if seat.user_id is some(player_id) { db.loot.row((code, player_id)) is not none }
    }
}

// `round` and `leg` are those that the player's screen showed, so that a move which was meant for
// one turn can't be spent on another. A single race is leg 1.
export mutation move(
  edit db: State,
  edit tx: Tx,
  code: Text,
  round: Int,
  move: Move,
  leg: Int = 1,
) {
  game = access.game_to_move_in(db, tx.user_id, code, leg, round)
  referee.play(edit db, code, game, move, tx.now) catch mistake {
    fail calls.invalid(explanation(mistake))
  }
}

table explanation(mistake: BadMove) -> Str {
  :not_on_the_road => "You're already home."
  :empty_pack      => "Your pack is empty, so you have no coin to plant."
  :own_pack        => "You can't plant a coin on yourself."
  :not_nearby      => "They aren't nearby. Choose someone within two spaces of your step."
}

// The server calls this when a turn is due, so that the bots move, a turn with nothing to decide
// plays itself, and nobody can hold up a race.
pub fn play_overdue(edit db: State, edit tx: Tx, code: Str) {
  game = db.games.get(code) else panic("a race that's due is there")
  if game.stage is :racing(_, _, due) and tx.now >= due {
    referee.play_unattended(edit db, code, game, tx.now)
  }
}

// It calls this when a camp's clock runs out.
pub fn break_overdue_camp(edit db: State, edit tx: Tx, code: Str) {
  game = db.games.get(code) else panic("a camp that's due is there")
  if game.stage is :camping(due) and tx.now >= due {
    referee.break_camp(edit db, code, game, tx.now)
  }
}
