import ../share/rulebook { Move, RoadLength }
import ./race { race_after, walks }

// Unless a test says otherwise, everyone is a person and could have packed 12.
fn plays_itself(race: Race, people: List<Int>? = none, limit: Loot = 12) -> Bool {
  limits = List.filled(race.road.travelers.size, limit)
  plainly_cannot_plant(race, race.turn else never, limits, people else race.road.seats())
}

fn mover_has(race: Race) -> Int { race.packs()[race.turn else never] }

test "anyone can tell that nobody is nearby, or that a pack has just been emptied" {
  expect not plays_itself(race_after(7, [12, 8, 5], walks(each(0..9))))
  expect plays_itself(race_after(7, [12, 8, 5], walks(9)))
  expect not plays_itself(race_after(7, [12, 8, 5], walks(10)))
  expect plays_itself(race_after(7, [12, 8, 5], walks(11)))
}

// The first has planted all three of their coins on the second, who stays nearby.
fn all_given_away() -> Race {
  round: List<Move> = [:plant(1), :plant(2), :walk]
  race_after(25, [3, 3, 3], round + round + [:plant(1), :walk, :walk])
}

test "a pack that its owner has emptied is a secret, unless they could have packed no more" {
  expect mover_has(all_given_away()) == 0 and not plays_itself(all_given_away())
  expect plays_itself(all_given_away(), limit: 3) and not plays_itself(all_given_away(), limit: 4)
}

test "nothing is kept from a bot" {
  expect plays_itself(all_given_away(), people: [0])
  expect not plays_itself(all_given_away(), people: [0, each(1, 2)])
}

// The last of four is bitten in round 2, on space 4, and then the first plants from there.
fn planted_beside_the_bitten(receiver: Int) -> Race {
  race_after(7, [4, 10, 4, 11], walks(8) + [:plant(receiver), :walk, :walk])
}

test "a coin that could have gone to the bitten keeps their pack a secret, whoever got it" {
  expect not plays_itself(planted_beside_the_bitten(each(1, 2, 3)))
}

test "it doesn't if only bots were left guessing" {
  expect plays_itself(planted_beside_the_bitten(each(1, 2)), people: [0, 3])
  expect not plays_itself(planted_beside_the_bitten(3), people: [0, 3])
  expect not plays_itself(planted_beside_the_bitten(each(1, 2)), people: [1, 3])
}

// The second is bitten in round 4, and then the first plants.
test "of three travelers, each knows where every coin went" {
  receiver = each(1, 2)
  race = race_after(9, [5, 12, 8], walks(12) + [:plant(receiver)])
  expect plays_itself(race) == (receiver == 2)
}

// The chest catches the second twice, and would have taken the first if they'd had a coin left.
test "a bite of someone who had at most one coin shows who has none" {
  moves = [Move.plant(1), :walk, :plant(1), :plant(0), :plant(1), :walk, :plant(1), :walk]
  race = race_after(9, [3, 4], moves)
  expect race.road.nearby(0) == [1] and race.turn == 0 and plays_itself(race)
}

// The first is bitten in round 3, and is given a coin in round 4.
fn bitten_and_given_a_coin(then: [Move]) -> Race {
  swaps: List<Move> = [:plant(1), :plant(0), :plant(1), :plant(0), :plant(1), :plant(0)]
  race_after(13, [12, 5], swaps + [:walk, :plant(0)] + then)
}

test "a pack is plainly empty again once its one coin has been passed on" {
  expect not plays_itself(bitten_and_given_a_coin([]))
  race = bitten_and_given_a_coin([:plant(1), :walk])
  expect race.road.nearby(0) == [1] and race.turn == 0 and plays_itself(race)
}

// ## Any race

// Each choice is tried as a plant, and is a walk if that isn't fair.
fn take_any_turn(edit race: Race, choice: u8) {
  race.take_turn(:plant(choice % 8)) catch _ { race.take_turn(:walk) }
}

type PartySize = Int where 2 <= it <= 6

test "no pack ever holds more than is worked out, and a lone person's holds just that" (
  road_length: RoadLength,
  size: PartySize,
  loots: [Loot; 6],
  is_person: [Bool; 6],
  choices: [u8; 150],
) {
  var race = Race(road_length, loots[..size])
  people = race.road.seats().filter(seat => is_person[seat])
  for choice in choices {
    if race.turn is none { break }
    take_any_turn(edit race, choice)
    most = most_coins(race, loots[..size], people)
    for seat, coins in race.packs() { expect coins <= most[seat] }
    expect most_coins(race, List.filled(size, Loot(12)), [0])[0] == race.packs()[0]
  }
}
