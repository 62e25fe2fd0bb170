// Who may see and do what. Queries and mutations get their rows from these functions, and don't
// test the user themselves.
import calls
import server/backend { User }
import server/private_rows
import ../share/rulebook { Loot }
import ./game { Game }
import ./race { Race }
import ./sight { Sight }
import ./state { State }

// The races in which the user has a seat, with their codes.
pub fn games_of(db: State, user_id: Str) -> List<(Text, Game)> {
  claim every (code, game) in result { db.games.row(code) == game and db.has_player(code, user_id) }
  claim every code: Text {
    if db.has_player(code, user_id) {
      any (listed, _) in result { listed == code }
    }
  }

  claim every j in 0..result.size {
    every i in 0..j { result[i].0 < result[j].0 }
  }

  db.games.all_with_key(it => it.player, user_id).to_list()
}

// Knowing a race's code is an invitation to it, which lasts until the race starts or its host
// removes the user.
pub fn visible_game(db: State, user_id: Str, code: Str) -> Game {
  game = db.games.get(code)
    else fail calls.not_found("There's no race with that code. It may have been called off.")
  if game.has_player(user_id) { return game }
  if game.barred_ids.has(user_id) {
    fail calls.forbidden("The host has removed you from this race.")
  }

  if game.stage is not :gathering { fail calls.forbidden("This race has set off without you.") }
  game
}

// Returns the race, and the user's seat in it.
pub fn joined_game(db: State, user_id: Str, code: Str) -> (Game, Int) {
  game = visible_game(db, user_id, code)
  seat = game.seat_of(user_id) else fail calls.forbidden("You aren't in this race.")
  (game, seat)
}

// The same, for a race that mustn't have started.
pub fn joined_lobby(db: State, user_id: Str, code: Str) -> (Game, Int) {
  (game, seat) = joined_game(db, user_id, code)
  if game.stage is not :gathering { fail calls.invalid("The race has already started.") }
  (game, seat)
}

// The same, for a race that's waiting for its players' loot.
pub fn game_to_pack_for(db: State, user_id: Str, code: Str, leg: Int) -> (Game, Int) {
  (game, seat) = joined_game(db, user_id, code)
  check_leg(game, leg)
  if not game.is_packing() {
    if game.terms.is_expedition() { fail calls.invalid("That leg has already started.") }
    fail calls.invalid("The race has already started.")
  }

  (game, seat)
}

// A host's powers end when the race starts.
pub fn hosted_lobby(db: State, user_id: Str, code: Str) -> Game {
  (game, _) = joined_lobby(db, user_id, code)
  if game.host_id != user_id { fail calls.forbidden("Only the host can do that.") }
  game
}

pub fn game_to_move_in(db: State, user_id: Str, code: Str, leg: Int, round: Int) -> Game {
  (game, seat) = joined_game(db, user_id, code)
  check_leg(game, leg)
  :racing(current_round, turn, _) = game.stage else fail calls.invalid("The race isn't under way.")
  if turn != seat { fail calls.invalid("It isn't your turn.") }
  if round != current_round {
    fail calls.invalid("That turn is over. Look at the board again.")
  }

  game
}

fn check_leg(game: Game, leg: Int) {
  if leg != game.leg() {
    fail calls.invalid("That was meant for another leg. Look again.")
  }
}

// Only an expedition's players may look back at its earlier legs.
pub fn earlier_leg(db: State, user_id: Str, code: Str, leg: Int) -> (Game, Race) {
  (game, _) = joined_game(db, user_id, code)
  (game, db.earlier_legs.get((code, leg)) else fail calls.not_found("There's no such earlier leg."))
}

// ## Secrets
// These take a User and not an id, since only the sign-in can make one. So no caller can ask for
// someone else's.

// Gives none unless the race has started and the user is in it.
pub fn sight(db: State, user: User, code: Str) -> Sight? {
  seat = try db.games.get(code)?.seat_of(user.id)
  stored = try db.races.get(code)
  saved = stored.read(private_rows.read_as(code)) else panic("a race's owner is its code")
  Sight(saved.race, seat)
}

// What the user has packed for a race or a leg that hasn't started.
pub fn own_loot(db: State, user: User, code: Str) -> Loot? {
  stored = try db.loot.get((code, user.id))
  stored.read(private_rows.read_as(user.id))
}
