import ../share/rulebook { Loot }
import ./race { race_after, walks }
import ./road { road_with }

// With three travelers on a road of 7, the chest starts on -3.
const loots: List<Loot> = [5, 6, 9]

fn latest(race: Race, seat: Int) -> Frame { Sight(race, seat).frames.last() else never }

test "each traveler sees the total of their own pack, and no other" {
  race = race_after(7, loots, [:plant(1)])
  expect latest(race, 0).pieces.map(it => it.coins) == [some(4), none, none]
  expect latest(race, 1).pieces.map(it => it.coins) == [none, some(7), none]
}

test "a bystander sees that a coin was planted, but not on whom" {
  race = race_after(7, loots, [:plant(1)])
  expect latest(race, each(0, 1)).happening == :planted(0, 1)
  expect latest(race, 2).happening == :planted(0, none)
}

test "those whom the chest leaps over aren't suspects" {
  race = race_after(7, loots, [:plant(1), :walk, :walk, :plant(1), :walk, :walk])
  expect latest(race, 0).pieces.map(it => it.space) == [2, 4, 4] and latest(race, 0).chest == 3
  expect latest(race, each(0, 1, 2)).happening == :bounded(0, [1, 2])
}

test "only the victim learns how much the chest ate" {
  race = race_after(7, loots, walks(9))
  expect latest(race, 2).happening == :bit(2, 9)
  expect latest(race, each(0, 1)).happening == :bit(2, none)
}

test "a pack that's home stays shut until everyone is, and then all are opened" {
  var race = race_after(7, loots, walks(11))
  expect latest(race, 2).pieces.map(it => it.coins) == [none, none, some(0)]
  race.take_turn(:walk)
  expect latest(race, 2).pieces.map(it => it.coins) == [some(5), some(6), some(0)]
  expect Sight(race, 0).frames[4].happening == :bounded(-3, [2])
}

test "the one that the chest is following is always among the suspects" (tries: [u8; 80]) {
  var race = Race(21, [6, 7, 7, 8])
  for choice in tries {
    race.take_turn(if choice % 6 >= 4 { :walk } else { :plant(choice % 6) }) catch _ {}
    if latest(race, 0).happening is :bounded(_, suspects) {
      expect suspects.has(race.road.quarry() else never)
    }
  }
}

test "when the chest turns back, only those behind it are suspects" {
  road = road_with(6, [(4, 8), (6, 1), (9, 2)])
  expect road.seats().filter(seat => is_suspect(road, 9, seat)) == [0]
}
