// The only code that changes a saved race. It has to look in every pack, so it returns nothing.
// Its callers have checked who is asking.
import calls
import random
import server/private_rows { Private }
import ../share/rulebook { Loot, Move, min_travelers }
import ./account
import ./game { Game, Stage }
import ./race { Race }
import ./state { State }

// Draws the turn order, and moves everyone's loot into their packs.
pub fn set_off(edit db: State, code: Str, take game: Game, seed: Int, now: Moment) {
  if game.seats.size < min_travelers { fail calls.invalid("You need someone to race against.") }
  var rng = random.new(seed)
  rng.shuffle(edit game.seats)

  var loots = List<Loot>()
  for seat in game.seats {
    packed = db.loot.get((code, seat.user_id))
      else fail calls.invalid("{account.name_of(db, seat.user_id)} hasn't packed yet.")
    loots.push(packed.read(private_rows.read_as(seat.user_id)) else panic("loot is its packer's"))
  }

  _ = db.loot.remove_range(:under(code))
  save(edit db, code, game, Race(game.terms.road_length, loots), now)
}

// Makes a move for whoever's turn it is.
pub fn play(edit db: State, code: Str, take game: Game, move: Move, now: Moment) {
  stored = db.races.get(code) else panic("a race is saved as it starts")
  var race: Race = stored.read(private_rows.read_as(code)) else panic("a race's owner is its code")
  race.take_turn(move)
  save(edit db, code, game, race, now)
}

fn save(edit db: State, code: Str, take game: Game, take race: Race, now: Moment) {
  game.stage = match race.turn {
    some(seat) => Stage.racing(race.round, seat, now + game.terms.pace.turn_time)
    none => Stage.finished(race.road.travelers.map(traveler => traveler.coins), now)
  }

  db.games.put(code, game)
  db.races.put(code, Private(code, race))
}
