// How a saved race may change. `State.rules` applies these to every change, whatever made it. A row
// is none before it's added, and after it's removed.
import server/private_rows { Private }
import ../share/rulebook { Loot, Move, max_travelers }
import ./game { Game, Seat, Tally, packed_on }
import ./race { Race }
import ./road { is_fair }
import ./state { SavedRace, State }

// ## Who is in a race, and on what terms

pub fn keeps_terms(before: Game?, after: Game?) -> Bool {
  (some(was), some(now)) = (before, after) else return true
  was.terms == now.terms and was.host_id == now.host_id
}

pub fn stays_fair(before: Game?, after: Game?) -> Bool {
  now = after else return true
  is_fair_party(now.seats) or (before is some(was) and not is_fair_party(was.seats))
}

fn is_fair_party(seats: [Seat]) -> Bool {
  seats.size <= max_travelers
    and seats.all(
      seat => seat.user_id is none or seats.count(other => other.user_id == seat.user_id) == 1
    )
}

pub fn keeps_cloaks_distinct(before: Game?, after: Game?) -> Bool {
  now = after else return true
  now.has_distinct_cloaks() or (before is some(was) and not was.has_distinct_cloaks())
}

// The host answers for the bots.
pub fn only_seats_self(before: Game?, after: Game?, user_id: Str) -> Bool {
  now = after else return true
  now.seats.all(
    seat => (seat.user_id else now.host_id) == user_id
      or (before is some(was) and was.seats.has(seat))
  )
}

pub fn only_host_unseats(before: Game?, after: Game?, user_id: Str) -> Bool {
  was = before else return true
  if was.host_id == user_id { return true }
  now = after else return false
  was.seats.all(seat => seat.user_id == user_id or now.seats.has(seat))
}

// Someone who gives up their own seat hasn't been removed.
pub fn bars_the_removed(before: Game?, after: Game?, user_id: Str) -> Bool {
  (some(was), some(now)) = (before, after) else return true
  was.seats.all(seat => {
    player_id = seat.user_id else return true
    player_id == user_id or now.seats.has(seat) or now.barred_ids.has(player_id)
  })
}

pub fn only_host_bars(before: Game?, after: Game?, user_id: Str) -> Bool {
  now = after else return true
  now.host_id == user_id or now.barred_ids == (before?.barred_ids else [])
}

pub fn keeps_bars(before: Game?, after: Game?) -> Bool {
  (some(was), some(now)) = (before, after) else return true
  was.barred_ids.all(id => now.barred_ids.has(id))
}

// A proof starts from any row at all, so this excuses those that no change could have saved.
pub fn keeps_barred_out(before: Game?, after: Game?) -> Bool {
  now = after else return true
  not seats_the_barred(now)
    or (before is some(was) and (seats_the_barred(was) or not is_fair_party(was.seats)))
}

fn seats_the_barred(game: Game) -> Bool {
  game.seats.any(seat => seat.user_id is some(id) and game.barred_ids.has(id))
}

// The order changes only as the party breaks camp.
pub fn keeps_party_and_order(before: Game?, after: Game?) -> Bool {
  was = before else return true
  if was.stage is :gathering { return true }
  now = after else return false
  breaks_camp = was.stage is :camping(_) and now.stage is not :camping(_)
  now.stage is not :gathering
    and now.seats == if breaks_camp { was.coming_order() } else { was.seats }
}

// ## Loot that's waiting for a start

// Loot is put away when its race starts or is called off, or when its packer gives up their seat.
pub fn may_unpack(before: Game?, after: Game?, packer_id: Str) -> Bool {
  now = after else return true
  not now.is_packing()
    or (before is some(was) and seats_of(now, packer_id) < seats_of(was, packer_id))
}

fn seats_of(game: Game, user_id: Str) -> Int { game.seats.count(seat => seat.user_id == user_id) }

pub fn has_packed(db: State, code: Str, user_id: Str, loot: Loot) -> Bool {
  db.loot.get((code, user_id)) is some(packed) and opened(packed) == loot
}

// ## Starts and turns

pub fn is_at_camp(db: State, code: Str) -> Bool { db.games.get(code)?.stage is some(:camping(_)) }

// Whether a change to this row starts a race or a later leg. An expedition has just one row, so at
// camp the new leg doesn't follow from the `saved` one, any more than the first did from none.
pub fn is_a_start(db: State, code: Str, saved: Private<SavedRace>?) -> Bool {
  saved is none or is_at_camp(db, code)
}

// The server's own clock has no user.
pub fn may_advance(before: Game?, user_id: Str, now: Moment) -> Bool {
  game = before else return false
  match game.stage {
    :gathering => game.host_id == user_id
    :racing(_, seat, due) =>
      game.seats.get(seat)?.user_id == user_id or (user_id.is_empty() and now >= due)
    :camping(due) => game.has_player(user_id) or (user_id.is_empty() and now >= due)
    :finished(_, _) => false
  }
}

pub fn starts_as_packed(
  before: State,
  code: Str,
  game: Game?,
  saved: Private<SavedRace>?,
  user_id: Str,
) -> Bool {
  (some(started), some(row)) = (game, saved) else return false
  race = opened(row).race
  race == Race(started.terms.road_length, race.loots())
    and (is_at_camp(before, code) or started.seats.size >= started.terms.fewest_travelers())
    and are_as_packed(before, code, started.seats, race.loots(), user_id)
}

// A bot's loot is chosen as it sets off, so it may be any amount.
fn are_as_packed(db: State, code: Str, seats: [Seat], loots: [Loot], user_id: Str) -> Bool {
  claim result
    == (loots.size == seats.size and every i, seat in seats {
      if seat.user_id is some(id) { may_carry(db, code, id, loots[i], user_id) }
    })

  if loots.size != seats.size { return false }
  for i, seat in seats {
    if seat.user_id is some(id) and not may_carry(db, code, id, loots[i], user_id) { return false }
  }

  true
}

// At camp, the change that starts the leg can choose a loot too, which is then in no row before
// it. The last to pack chooses their own, and the clock draws for those who haven't packed.
fn may_carry(db: State, code: Str, player_id: Str, loot: Loot, user_id: Str) -> Bool {
  if has_packed(db, code, player_id, loot) { return true }
  is_drawn = user_id.is_empty() and not db.loot.has((code, player_id))
  (player_id == user_id or is_drawn) and is_at_camp(db, code)
}

// A turn adds to a race's steps. A later leg takes the row of the one before, which is put away.
pub fn keeps_history(
  before: State,
  after: State,
  code: Str,
  was: Private<SavedRace>?,
  now: Private<SavedRace>?,
) -> Bool {
  if is_at_camp(before, code) { keeps_leg(before, after, code) } else { only_adds_steps(was, now) }
}

fn only_adds_steps(before: Private<SavedRace>?, after: Private<SavedRace>?) -> Bool {
  old_row = before else return true
  new_row = after else return false
  reader = private_rows.read_as(old_row.owner)
  was = old_row.read(reader)?.race else return false
  now = new_row.read(reader)?.race else return false
  now.steps.size > was.steps.size and now.steps[..was.steps.size] == was.steps
}

// The leg that a party at camp has just run, and its number.
pub fn ended_leg(db: State, code: Str) -> (Int, Race)? {
  (game, row) = (try db.games.get(code), try db.races.get(code))
  race = opened(row).race
  if game.stage is :camping(_) and race.turn is none {
    (game.finished_legs.size, race)
  } else {
    none
  }
}

// The next leg takes that one's row, so it has to be put among the earlier legs.
pub fn keeps_leg(before: State, after: State, code: Str) -> Bool {
  (number, race) = ended_leg(before, code) else return false
  after.earlier_legs.get((code, number)) == race
}

// Plays the first new move again, which has to give the whole of the new race.
pub fn takes_one_turn(before: Private<SavedRace>?, after: Private<SavedRace>?) -> Bool {
  old_row = before else return true
  new_row = after else return false
  (_, move) = first_new_move(old_row, new_row) else return false
  var replayed = copy opened(old_row)
  replayed.race.take_turn(move) catch _ { return false }
  opened(new_row) == replayed
}

// The clock plays for the bots, and walks for a person whose turn is due.
pub fn is_own_move(
  game: Game?,
  before: Private<SavedRace>?,
  after: Private<SavedRace>?,
  user_id: Str,
) -> Bool {
  (some(old_row), some(new_row)) = (before, after) else return true
  (seat, move) = first_new_move(old_row, new_row) else return true
  player_id = game?.seats.get(seat)?.user_id
  player_id == user_id or (user_id.is_empty() and (player_id is none or move is :walk))
}

// Gives the seat that moved, and its move.
fn first_new_move(before: Private<SavedRace>, after: Private<SavedRace>) -> (Int, Move)? {
  step = try opened(after).race.steps.get(opened(before).race.steps.size)
  if step.event is :moved(seat, move) { (seat, move) } else { none }
}

fn opened<T>(row: Private<T>) -> read T {
  from row

  row.read(private_rows.read_as(row.owner)) else panic("a row's owner can read it")
}

// A game's stage is the public copy of its race's progress.
pub fn are_in_step(game: Game?, saved: Private<SavedRace>?) -> Bool {
  row = saved else return false
  race = opened(row).race
  now = game else return false
  has_legs_to_come = now.terms.legs is some(legs) and now.finished_legs.size < legs
  match now.stage {
    :gathering => false
    :racing(round, seat, _) => race.round == round and race.turn == seat
    :camping(_) => race.turn is none and has_legs_to_come
    :finished(hauls, _) if now.terms.is_expedition() => {
      race.turn is none and not has_legs_to_come and are_totals(hauls, now)
    }
    :finished(hauls, _) => race.turn is none and hauls == race.road.travelers.map(it => it.coins)
  }
}

fn are_totals(hauls: [Int], game: Game) -> Bool {
  claim result == game.has_totals(hauls)

  hauls == game.seats.map(seat => game.total(seat.cloak))
}

// ## An expedition's hoards and totals

// An expedition gains one finished leg as each of its races ends, and never loses or changes one.
pub fn keeps_tallies(before: Game?, after: Game?, db: State, code: Str) -> Bool {
  now = after else return true
  earlier = before?.finished_legs else []
  ends_leg = now.terms.is_expedition()
    and before?.stage is some(:racing(_, _, _))
    and now.stage is not :racing(_, _, _)
  if not ends_leg { return now.finished_legs == earlier }
  leg = now.finished_legs.last() else return false
  row = db.races.get(code) else return false
  now.finished_legs == earlier + [leg]
    and are_true_tallies(leg.tallies, now.seats, opened(row).race)
}

fn are_true_tallies(tallies: [Tally], seats: [Seat], race: Race) -> Bool {
  claim result
    == (tallies.size == seats.size and every i, seat in seats {
      race.road.travelers.get(i) is some(it)
        and tallies[i] == Tally { cloak: seat.cloak, loot: it.loot, haul: it.coins }
    })

  if tallies.size != seats.size { return false }
  for i, tally in tallies {
    traveler = race.road.travelers.get(i) else return false
    if (tally.cloak, tally.loot, tally.haul) != (seats[i].cloak, traveler.loot, traveler.coins) {
      return false
    }
  }

  true
}

// A proof starts from any row at all, so this excuses a leg that no change could have saved.
pub fn keeps_hoards_enough(before: State, after: State, code: Str) -> Bool {
  now = after.games.get(code) else return true
  if not now.terms.is_expedition() { return true }
  row = after.races.get(code) else return true
  if are_hoards_enough(now, opened(row).race.loots()) { return true }
  (some(was), some(old_row)) = (before.games.get(code), before.races.get(code)) else return false
  was.stage is :racing(_, _, _)
    and not (was.has_distinct_cloaks() and are_hoards_enough(was, opened(old_row).race.loots()))
}

// Less the loot that's on the road, each hoard has 3 coins for each leg that's yet to start.
fn are_hoards_enough(game: Game, loots: [Loot]) -> Bool {
  claim result == has_enough(game, loots)

  legs = game.terms.legs else return true
  unfinished = legs - game.finished_legs.size
  if game.stage is not :racing(_, _, _) {
    return game.seats.all(seat => game.hoard(seat.cloak) >= 3 * unfinished)
  }

  if loots.size != game.seats.size { return false }
  for i, seat in game.seats {
    if game.hoard(seat.cloak) - loots[i] < 3 * (unfinished - 1) { return false }
  }

  true
}

pub spec fn has_enough(game: Game, loots: [Loot]) -> Bool {
  legs = game.terms.legs else return true
  if game.stage is :racing(_, _, _) { return game.can_all_spare(loots) }
  every seat in game.seats {
    7 * legs - packed_on(game.finished_legs, seat.cloak) >= 3 * (legs - game.finished_legs.size)
  }
}

// ## Deadlines, and turns that play themselves

// The game waits for the same thing, until the same time, and a turn plays itself only if it did.
pub fn stands_still(before: Game?, after: Game?) -> Bool {
  (before?.stage else :gathering) == (after?.stage else :gathering)
    and (before is none or after is none or before?.turn_plays_itself == after?.turn_plays_itself)
}

// For a game whose race has just started or moved on.
pub fn gives_whole_time(after: Game?, now: Moment) -> Bool {
  game = after else return false
  if game.stage is :camping(due) { return due == now + max(game.terms.pace.turn_time, 2m) }
  :racing(_, seat, due) = game.stage else return true
  is_unattended = game.seats.get(seat)?.user_id is none or game.turn_plays_itself
  if is_unattended { now < due <= now + 4s } else { due == now + game.terms.pace.turn_time }
}

// Likewise.
pub fn leaves_the_choice(after: Game?, saved: Private<SavedRace>?) -> Bool {
  (some(game), some(row)) = (after, saved) else return false
  not game.turn_plays_itself or not could_plant(opened(row).race)
}

pub fn could_plant(race: Race) -> Bool {
  claim result
    == (race.turn is some(mover)
      and any receiver: Int { is_fair(race.road, mover, :plant(receiver)) })

  seat = race.turn else return false
  race.road.travelers[seat].coins > 0 and not race.road.nearby(seat).is_empty()
}
