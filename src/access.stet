// Who may see and do what. Queries and mutations get their rows from these functions, and don't
// test the user themselves.
import calls
import server/private_rows
import ../share/rulebook { Loot }
import ./game { Game }
import ./state { State }

// The races in which the user has a seat, with their codes.
pub fn games_of(db: State, user_id: Str) -> List<(Text, Game)> {
  db.games.all_with_key(it => it.player, user_id).to_list()
}

// Knowing a race's code is the invitation to it.
pub fn invited_game(db: State, code: Str) -> Game {
  db.games.get(code)
    else fail calls.not_found("There's no race with that code. It may have been called off.")
}

// Returns the race, and the user's seat in it.
pub fn joined_game(db: State, user_id: Str, code: Str) -> (Game, Int) {
  game = invited_game(db, code)
  seat = game.seat_of(user_id) else fail calls.forbidden("You aren't in this race.")
  (game, seat)
}

pub fn hosted_game(db: State, user_id: Str, code: Str) -> Game {
  game = invited_game(db, code)
  if game.host_id != user_id { fail calls.forbidden("Only the host can do that.") }
  game
}

// What the user has packed for a race that hasn't started.
pub fn own_loot(db: State, user_id: Str, code: Str) -> Loot? {
  stored = try db.loot.get((code, user_id))
  stored.read(private_rows.read_as(user_id))
}
