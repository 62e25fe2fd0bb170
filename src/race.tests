pub fn race_after(road_length: RoadLength, loots: [Loot], moves: [Move]) -> Race {
  var race = Race(road_length, loots)
  for move in moves {
    race.take_turn(move) catch _ { panic("the tests' moves are fair") }
  }

  race
}

pub fn walks(count: Int) -> List<Move> { List.filled(count, :walk) }

fn bitten_seats(race: Race) -> List<Int> {
  race.steps.filter_map(step => if step.event is :bounded(_, some(bite)) {
    some(bite.seat)
  } else {
    none
  })
}

fn walk_home(edit race: Race) {
  while race.turn is not none { race.take_turn(:walk) }
}

// Records a step that no turn gave, as a bug might.
pub fn with_forged_step(race: Race, event: Event, road: Road) -> Race {
  Race { ..race, road, steps: race.steps + [Step { round: race.round, event, road }] }
}

test "everyone moves in turn, and then the chest does" {
  var race = Race(13, [5, 6, 7])
  for move in [Move.walk, :plant(0), :walk] { race.take_turn(move) }
  expect race.steps.map(step => step.event)
    == [:set_off, :moved(0, :walk), :moved(1, :plant(0)), :moved(2, :walk), :bounded(-6, none)]
  expect race.road.chest == -3 and race.round == 2 and race.turn == 0
}

test "those who are home are skipped, and the race ends as the last one arrives" {
  var race = Race(7, [3, 10, 7])
  for move in [Move.walk, :plant(0), :walk, :walk, :plant(0), :walk] { race.take_turn(move) }
  for _ in 0..6 { race.take_turn(:walk) }
  expect race.round == 5 and race.turn == 1
  race.take_turn(:walk)
  expect race.turn is none and race.steps.last()?.event == :moved(1, :walk)

  // The chest started on -3. It caught the straggler on space 2, and fell one short of the next.
  expect race.road.travelers.map(it => it.coins) == [5, 0, 7]
  expect race.take_turn(:walk) fails BadMove.not_on_the_road
}

test "on every road, the chest catches the richer half of a party that only walks" {
  (length, size) = (2 * each(3..=12) + 1, each(2..=6))
  loots: List<Loot> = [12, 11, 10, 9, 8, 7]
  var race = Race(length, loots[..size])
  walk_home(edit race)
  expect bitten_seats(race) == [0, 1, 2][..size / 2]
}

test "whatever is tried, a race ends within a round for each space" (
  length: RoadLength,
  tries: List<u8>,
) {
  var race = Race(length, [3, 12, 7, 7])
  for choice in tries {
    race.take_turn(if choice % 5 == 4 { :walk } else { :plant(choice % 5) }) catch _ {}
  }

  walk_home(edit race)
  expect race.round <= length
  expect race.steps.count(step => step.event is :bounded(_, _)) == race.round - 1
  expect race.steps.last()?.road == race.road
}
