// Everything that happens before a race or a leg starts.
import calls
import server/backend { After, Tx, User }
import server/private_rows { Private }
import ../share/codes
import ../share/rulebook { Loot, Terms, min_loot }
import ./access
import ./game { Game, Seat }
import ./referee
import ./rules
import ./state { State }

const max_unfinished_races = 20

// Returns the new race's code.
export mutation open(_user: User, terms: Terms) -> After<Opening, Text> {
  After(Opening { code: new_code(), terms })
}

data Opening { code: Text, terms: Terms }

Opening is backend.Change {
  fn save(self, _user: User, edit db: State, edit tx: Tx) -> Text {
    claim if succeeds { db.games.row(result)?.terms == @terms }

    add_game(edit db, edit tx, @code, @terms)
    @code
  }
}

// The caller becomes its host.
pub fn add_game(edit db: State, edit tx: Tx, code: Str, terms: Terms, bots: Int = 0) {
  claim if succeeds { db.games.row(code)?.terms == terms }

  if db.games.count_by(it => it.unfinished_host, tx.user_id) >= max_unfinished_races {
    fail calls.invalid("You're hosting too many races. Finish one, or call one off.")
  }

  var game = Game { host_id: tx.user_id, terms, opened_at: tx.now }
  add_seat(edit game, tx.new_id(), tx.user_id)
  for _ in 0..bots { add_seat(edit game, tx.new_id(), none) }
  db.games.insert(code, game)
}

pub fn new_code() -> Text {
  var code = ""
  for _ in 0..codes.code_length {
    code.push_char(Char(codes.alphabet[Random.below(codes.alphabet.size)]))
  }

  code
}

fn add_seat(edit game: Game, id: Text, user_id: Text?) {
  cloak = game.spare_cloak() else fail calls.invalid("This race is full.")
  game.seats.push(Seat { id, user_id, cloak })
}

export mutation join(edit db: State, edit tx: Tx, code: Text) {
  var game = access.visible_game(db, tx.user_id, code)
  if game.has_player(tx.user_id) { return }
  add_seat(edit game, tx.new_id(), tx.user_id)
  db.games.put(code, game)
}

export mutation add_bot(edit db: State, edit tx: Tx, code: Text) {
  var game = access.hosted_lobby(db, tx.user_id, code)
  add_seat(edit game, tx.new_id(), none)
  db.games.put(code, game)
}

// `leg` is the one that the player's screen showed. At camp, the last to pack starts the next leg.
export mutation pack(edit db: State, edit tx: Tx, code: Text, loot: Loot, leg: Int = 1) {
  claim succeeds == may_pack(old db, tx.user_id, code, loot, leg)
  claim if succeeds and db.games.row(code)?.is_packing() == true {
    rules.has_packed(db, code, tx.user_id, loot)
  }

  (game, seat) = access.game_to_pack_for(db, tx.user_id, code, leg)
  most = game.most_loot(game.seats[seat].cloak)
  if loot > most { fail calls.invalid(allowed_amounts(most)) }
  db.loot.put((code, tx.user_id), Private(tx.user_id, loot))
  if game.stage is :camping(_) and db.unpacked_ids(code, game).is_empty() {
    referee.break_camp(edit db, code, game, tx.now)
  }
}

spec fn may_pack(db: State, user_id: Str, code: Str, loot: Loot, leg: Int) -> Bool {
  game = db.games.row(code) else return false
  seat = game.seat_of(user_id) else return false
  game.stage is :gathering | :camping(_)
    and leg == game.leg()
    and game.can_spare(game.seats[seat].cloak, loot)
}

fn allowed_amounts(most: Loot) -> Text {
  if most == min_loot {
    return "Your hoard only allows {min_loot} coins for this leg."
  }

  "Your hoard allows {min_loot} to {most} coins for this leg."
}

export mutation leave(edit db: State, edit tx: Tx, code: Text) {
  (game, seat) = access.joined_lobby(db, tx.user_id, code)
  unseat(edit db, code, game, seat)
}

export mutation remove(edit db: State, edit tx: Tx, code: Text, seat_id: Text) {
  var game = access.hosted_lobby(db, tx.user_id, code)
  seat = game.seats.find_where(it => it.id == seat_id) else return
  if game.seats[seat].user_id is some(user_id) { game.barred_ids.push(user_id) }
  unseat(edit db, code, game, seat)
}

fn unseat(edit db: State, code: Str, take game: Game, seat: Int) {
  leaver = game.seats.remove(seat)
  if leaver.user_id == game.host_id {
    fail calls.invalid("The host can't leave, but can call the race off.")
  }

  if leaver.user_id is some(user_id) { db.loot.remove((code, user_id)) }
  db.games.put(code, game)
}

export mutation call_off(edit db: State, edit tx: Tx, code: Text) {
  _ = access.hosted_lobby(db, tx.user_id, code)
  _ = db.loot.remove_range(:under(code))
  _ = db.remarks.remove_range(:under(code))
  db.games.remove(code)
}
