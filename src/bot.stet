// How a bot plays. It gets the same Sight as a person would. It guesses at the others' loot, keeps
// the guesses that best explain what the chest has done, and picks the move that wins most of them.
// `limits` has the most that each seat could have packed, which anyone can tell from the hoards.
import random { Rng }
import ../share/rulebook { Cloak, Loot, Move, is_winning, min_loot }
import ./race { Race }
import ./road { is_fair }
import ./sight { Sight }

const guesses_made = 60
const guesses_kept = 12
const mischief = 0.1

pub table name(cloak: Cloak) -> Str {
  :red    => "Rusty"
  :blue   => "Juniper"
  :green  => "Nettle"
  :yellow => "Marigold"
  :purple => "Thistle"
  :pink   => "Quince"
}

// Middling amounts are the likeliest, as with two dice.
pub fn choose_loot(most: Loot, edit rng: Rng) -> Loot {
  claim result <= most

  range = most - min_loot + 1
  min_loot + (rng.below(range) + rng.below(range)) / 2
}

// Now and then a bot plants out of mischief, if it expects to lose nothing by it.
pub fn choose_move(sight: Sight, limits: [Loot], edit rng: Rng) -> Move {
  claim if result is :plant(mark) {
    sight.within_reach.has(mark) and sight.frames.last()?.pieces.get(sight.seat)?.coins != 0
  }

  if sight.frames.last() is some(now) and now.pieces[sight.seat].coins == 0 { return :walk }
  guesses = likely_races(sight, limits, edit rng)
  var best = Move.walk, most_wins = guesses.count(guess => wins_after(guess, sight.seat, :walk))
  for receiver in rng.sample(sight.within_reach, sight.within_reach.size) {
    wins = guesses.count(guess => wins_after(guess, sight.seat, :plant(receiver)))
    if wins > most_wins or (wins == most_wins and rng.chance(mischief)) {
      (best, most_wins) = (:plant(receiver), wins)
    }
  }

  best
}

fn likely_races(sight: Sight, limits: [Loot], edit rng: Rng) -> List<Race> {
  var guesses = List<Race>()
  for _ in 0..guesses_made {
    if guess_race(sight, limits, edit rng) is some(guess) { guesses.push(guess) }
  }

  guesses.sort_by(guess => surprises(guess, sight))
  guesses.truncate(guesses_kept)
  guesses
}

// Replays the moves that the bot has seen, making up whatever was hidden. Gives none if they
// couldn't have happened that way.
fn guess_race(sight: Sight, limits: [Loot], edit rng: Rng) -> Race? {
  start = try sight.frames.first()
  loots = List.filled_by(start.pieces.size, seat => {
    Loot(start.pieces[seat].coins else choose_loot(limits[seat], edit rng))
  })

  var race = Race(sight.home, loots)
  for frame in sight.frames {
    move: Move = match frame.happening {
      :walked(_) => :walk
      :planted(_, some(receiver)) => :plant(receiver)
      :planted(giver, none) => :plant(try guess_receiver(race, giver, sight.seat, edit rng))
      else => continue
    }

    race.take_turn(move) catch _ { return none }
  }

  race
}

fn guess_receiver(race: Race, giver: Int, own_seat: Int, edit rng: Rng) -> Int? {
  rng.choice(
    race.road.seats().filter(it => it != own_seat and race.road.is_within_reach(giver, it))
  )
}

// How often the chest did something else than it would have if the guess were right.
fn surprises(guess: Race, sight: Sight) -> Int {
  var count = 0
  for i, step in guess.steps {
    :bounded(_, bite) = step.event else continue
    seen = sight.frames[i]
    bitten = if seen.happening is :bit(seat, _) { some(seat) } else { none }
    if seen.chest != step.road.chest or bitten != bite?.seat { count += 1 }
  }

  count
}

// Whether the seat wins if it makes this move, and from then on everyone walks.
fn wins_after(take race: Race, seat: Int, move: Move) -> Bool {
  {
    race.take_turn(move)
    while race.turn is not none { race.take_turn(:walk) }
  } catch _ {
    return false
  }

  hauls = race.road.travelers.map(traveler => traveler.coins)
  is_winning(hauls[seat], hauls)
}

// A refused move would hold up the race for good, since the bot would choose it again on each try.
// This is a proof, and never runs.
pub fn chosen_move_is_fair(race: Race, limits: [Loot], edit rng: Rng) -> Move {
  claim if race.turn is some(mover) { is_fair(race.road, mover, result) }

  seat = race.turn else return :walk
  choose_move(Sight(race, seat), limits, edit rng)
}
