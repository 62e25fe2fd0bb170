// The only code that changes a saved race. It has to look in every pack, so it returns nothing.
// Its callers have checked who is asking.
import calls
import random { Rng }
import server/private_rows { Private }
import ../share/rulebook { Loot, Move, min_loot }
import ./bot
import ./deduction
import ./game { FinishedLeg, Game, Seat, Stage, Tally }
import ./naming
import ./race { Race }
import ./rules
import ./sight { Sight }
import ./state { SavedRace, State }

// Draws the turn order, and moves everyone's loot into their packs.
pub fn set_off(edit db: State, code: Str, take game: Game, seed: Int, now: Moment) {
  claim if succeeds {
    db.games.row(code) is some(next) and has_same_party(old game, next)
  }

  if db.races.has(code) { panic("a race starts only once") }
  if game.seats.size < game.terms.fewest_travelers() {
    if game.terms.is_expedition() { fail calls.invalid("An expedition needs three travelers.") }
    fail calls.invalid("You need someone to race against.")
  }

  var rng = random.new(seed)
  rng.shuffle(edit game.seats)
  prove has_same_party(old game, game)
  if db.unpacked_ids(code, game).first() is some(user_id) {
    fail calls.invalid("{naming.name_in(db, game, user_id)} hasn't packed yet.")
  }

  loots = loots_of(db, code, game, edit rng)
  leave_the_gate(edit db, code, game, loots, seed, now)
}

// Puts away the leg that has ended, and starts the next. A timer has no dice, so whatever is left
// to chance comes from the old leg's seed.
pub fn break_camp(edit db: State, code: Str, game: Game, now: Moment) {
  // These split up the proofs of `State.rules`.
  claim (old db).race(code) is some(ended)
    and ended.turn is none
    and db.earlier_legs.row((code, game.finished_legs.size)) == ended
  claim db.games.row(code) is some(next) and has_same_party(game, next)
  claim db.games.row(code) is some(next)
    and db.race(code) is some(race)
    and is_at_the_gate(old db, code, next, race, now)

  SavedRace { race: ended, seed } = load(db, code)
  if ended.turn is not none { panic("a party only camps once its leg is over") }
  if game.seats.is_empty() { panic("a party never changes once it has started") }
  var rng = random.stream(seed, ended.steps.size)
  next_seed = rng.below(Int.max_value())
  db.earlier_legs.insert((code, game.finished_legs.size), ended)
  next = Game { ..game, seats: game.coming_order(), drawn_ids: db.unpacked_ids(code, game) }
  prove has_same_party(game, next)
  loots = loots_of(db, code, next, edit rng)
  leave_the_gate(edit db, code, next, loots, next_seed, now)
}

pub spec fn has_same_party(before: Game, after: Game) -> Bool {
  Game { seats, stage, drawn_ids, turn_plays_itself, .. } = after
  after == Game { ..before, seats, stage, drawn_ids, turn_plays_itself }
    and is_permutation(after.seats, before.seats)
    and rules.stays_fair(before, after)
    and rules.keeps_cloaks_distinct(before, after)
    and rules.keeps_barred_out(before, after)
}

// `db` has the loot as it was packed.
spec fn is_at_the_gate(db: State, code: Str, game: Game, race: Race, now: Moment) -> Bool {
  game.stage == stage_of(game, race, now)
    and not (game.turn_plays_itself and rules.could_plant(race))
    and race.round == 1
    and race.turn == 0
    and race == Race(game.terms.road_length, race.loots())
    and game.can_all_spare(race.loots())
    and every i, seat in game.seats {
      if seat.user_id is some(id) and db.loot.row((code, id)) is not none {
        rules.has_packed(db, code, id, race.loots()[i])
      }
    }
}

fn leave_the_gate(
  edit db: State,
  code: Str,
  take game: Game,
  loots: [Loot],
  seed: Int,
  now: Moment,
) {
  claim has_left_the_gate(old db, db, code, old game, loots, now)

  _ = db.loot.remove_range(:under(code))
  save(edit db, code, game, SavedRace { race: Race(game.terms.road_length, loots), seed }, now)
}

spec fn has_left_the_gate(
  before: State,
  after: State,
  code: Str,
  game: Game,
  loots: [Loot],
  now: Moment,
) -> Bool {
  (some(saved), some(race)) = (after.games.row(code), after.race(code)) else return false
  identical(after, State { ..before, games: after.games, races: after.races, loot: after.loot })
    and after.games.differs_only_at(before.games, code)
    and after.races.differs_only_at(before.races, code)
    and every key: (Text, Text) {
      after.loot.row(key) == if key.0 == code { none } else { before.loot.row(key) }
    }
    and saved == recorded(game, race, now)
    and saved.stage == stage_of(saved, race, now)
    and not (saved.turn_plays_itself and rules.could_plant(race))
    and race.loots() == loots
    and race == Race(game.terms.road_length, loots)
    and (loots.is_empty()
      or (race.turn == 0
        and race.round == 1
        and saved.stage is :racing(1, 0, _)
        and saved
          == Game { ..game, stage: saved.stage, turn_plays_itself: saved.turn_plays_itself }))
}

fn loots_of(db: State, code: Str, game: Game, edit rng: Rng) -> List<Loot> {
  claim game.can_all_spare(result)
  claim every i, seat in game.seats {
    if seat.user_id is some(id) and db.loot.row((code, id)) is not none {
      rules.has_packed(db, code, id, result[i])
    }
  }

  game.seats.map(seat => loot_of(db, code, game, seat, edit rng))
}

// If a person hasn't packed, their loot is drawn. `set_off` refuses before it comes to that.
fn loot_of(db: State, code: Str, game: Game, seat: Seat, edit rng: Rng) -> Loot {
  most = game.most_loot(seat.cloak)
  user_id = seat.user_id else return bot.choose_loot(most, edit rng)
  packed = db.loot.get((code, user_id)) else return Loot(min_loot + rng.below(most - min_loot + 1))
  loot = packed.read(private_rows.read_as(user_id)) else panic("loot is its packer's")
  if loot > most { panic("a hoard doesn't change while its owner is packing") }
  loot
}

// Makes a move for whoever's turn it is.
pub fn play(edit db: State, code: Str, take game: Game, move: Move, now: Moment) {
  var saved = load(db, code)
  if not (game.stage is :racing(_, seat, _) and saved.race.turn == seat) {
    panic("the turn on record is the race's own")
  }

  saved.race.take_turn(move)
  save(edit db, code, game, saved, now)
}

// Takes the turn of a bot, or of a person whose turn plays itself or whose time has run out.
pub fn play_unattended(edit db: State, code: Str, take game: Game, now: Moment) {
  // A bot is shown what a person in its seat would be.
  claim before bot.choose_move(shown, limits, dice) {
    (old db).saved_race(code) is some(waiting)
      and waiting.race.turn is some(mover)
      and shown == Sight(waiting.race, mover)
      and limits == (old game).loot_limits()
      and dice == random.stream(waiting.seed, waiting.race.steps.size)
  }

  // Everyone sees the move, so nothing else may sway it.
  claim before play(_, _, _, made, _) {
    if (old db).race(code)?.turn is some(mover) and (old game).is_bot(mover) {
      bot.choose_move.calls.size == 1 and last bot.choose_move returned chosen and chosen == made
    }
  }

  SavedRace { race, seed } = load(db, code)
  seat = race.turn else panic("a race that's over has no turn due")
  var rng = random.stream(seed, race.steps.size)
  move: Move = if game.is_bot(seat) {
    bot.choose_move(Sight(race, seat), game.loot_limits(), edit rng)
  } else {
    :walk
  }

  play(edit db, code, game, move, now) catch _ { panic("bots only make fair moves") }
}

fn load(db: State, code: Str) -> SavedRace {
  stored = db.races.get(code) else panic("a race is saved as it starts")
  stored.read(private_rows.read_as(code)) else panic("a race's owner is its code")
}

fn save(edit db: State, code: Str, take game: Game, take saved: SavedRace, now: Moment) {
  db.games.put(code, recorded(game, saved.race, now))
  db.races.put(code, Private(code, saved))
}

// What the game's public row holds once its race has started or moved on.
pub fn recorded(take game: Game, race: Race, now: Moment) -> Game {
  claim if (old game).has_distinct_cloaks() and (old game).can_all_spare(race.loots()) {
    rules.has_enough(result, race.loots())
  }

  claim result.stage == stage_of(result, race, now)
  claim if result.turn_plays_itself { not rules.could_plant(race) }

  if race.turn is none and game.terms.is_expedition() {
    game.finished_legs.push(tallied(game.seats, race))
  }

  game.turn_plays_itself = plays_itself(game, race)
  game.stage = stage_of(game, race, now)
  game
}

fn plays_itself(game: Game, race: Race) -> Bool {
  seat = race.turn else return false
  not game.is_bot(seat)
    and deduction.plainly_cannot_plant(race, seat, game.loot_limits(), game.people())
}

fn tallied(seats: [Seat], race: Race) -> FinishedLeg {
  claim result.tallies.size == seats.size and seats.size <= race.road.travelers.size
  claim every i, seat in seats {
    result.tallies[i] == Tally {
      cloak: seat.cloak,
      loot: race.road.travelers[i].loot,
      haul: race.road.travelers[i].coins,
    }
  }

  FinishedLeg {
    tallies: List.filled_by(seats.size, i => {
      Tally {
        cloak: seats[i].cloak,
        loot: race.road.travelers[i].loot,
        haul: race.road.travelers[i].coins,
      }
    }),
  }
}

fn stage_of(game: Game, race: Race, now: Moment) -> Stage {
  seat = race.turn else return stage_at_home(game, race, now)
  is_unattended = game.is_bot(seat) or game.turn_plays_itself
  turn_time = if is_unattended { unattended_pause(race) } else { game.terms.pace.turn_time }
  :racing(race.round, seat, now + turn_time)
}

fn stage_at_home(game: Game, race: Race, now: Moment) -> Stage {
  claim if game.terms.is_expedition() and result is :finished(totals, _) { game.has_totals(totals) }

  legs = game.terms.legs else return :finished(race.packs(), now)
  if game.finished_legs.size < legs { return :camping(now + game.terms.camp_time()) }
  :finished(game.seats.map(seat => game.total(seat.cloak)), now)
}

// A bot's turn, or one that plays itself, waits so that people can follow what happens. It waits
// longest for what the chest has done.
fn unattended_pause(race: Race) -> Duration {
  if race.steps.last()?.event is some(:bounded(_, _)) { 4s } else { 1.5s }
}
