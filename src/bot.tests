fn no_hoards(race: Race) -> List<Loot> { race.road.travelers.map(_ => Loot(12)) }

test "bots only make fair moves" {
  var rng = random.new(each(0..6))
  var race = Race(each(7, 13), List.filled_by(each(2, 4, 6), _ => choose_loot(12, edit rng)))
  while race.turn is some(seat) {
    move = choose_move(Sight(race, seat), no_hoards(race), edit rng)
    expect not (race.take_turn(move) fails _)
  }
}

// People plant far more than a bot expects, so few of its guesses fit, or none.
test "a bot finishes any race, however the others play" {
  var rng = random.new(each(0..20))
  var race =
    Race(7 + 2 * rng.below(10), List.filled_by(2 + rng.below(5), _ => Loot(3 + rng.below(10))))
  while race.turn is some(seat) {
    sight = Sight(race, seat)
    mark = if race.road.travelers[seat].coins > 0 { rng.choice(sight.within_reach) } else { none }
    wild_move = mark.map(it => Move.plant(it)) else :walk
    move = if seat == 0 { choose_move(sight, no_hoards(race), edit rng) } else { wild_move }
    expect not (race.take_turn(move) fails _)
  }
}

test "a bot plants when the chest is about to bite, and its rival can't plant back" {
  var race = Race(7, [7, 7])
  for _ in 0..5 { race.take_turn(:walk) }
  var rng = random.new(1)
  moves = List.filled_by(10, _ => choose_move(Sight(race, 1), no_hoards(race), edit rng))
  expect moves.count(move => move == :plant(0)) > 5
}

test "bots pack every amount that a person may" {
  var rng = random.new(1)
  most = Loot(each(3..=12))
  loots = List.filled_by(1_000, _ => choose_loot(most, edit rng))
  expect Set.of(loots).size == most - 2 and loots.min() == 3 and loots.max() == most
}

test "a bot guesses only the loot that each rival's hoard allows" {
  var rng = random.new(1)
  sight = Sight(Race(7, [5, 3, 4, 9]), 0)
  guesses = List.filled_by(1_000, _ => guess_race(sight, [5, 3, 6, 12], edit rng) else never)
  expect List.filled_by(4, seat => guesses.map(it => it.loots()[seat]).max() else never)
    == [5, 3, 6, 12]
}
