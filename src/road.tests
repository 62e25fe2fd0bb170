// A road of 13 spaces, with a traveler for each pair of a space and a number of coins.
pub fn road_with(chest: Int, travelers: [(Int, Int)]) -> Road {
  Road {
    home: 13,
    chest,
    travelers: travelers.map(((space, coins)) => Traveler { loot: 12, coins, space }),
    eaten: travelers.sum(((_, coins)) => 12 - coins),
  }
}

fn places(road: Road) -> List<(Int, Int)> { road.travelers.map(it => (it.space, it.coins)) }

fn after_move(travelers: [(Int, Int)], move: Move) -> List<(Int, Int)> {
  var road = road_with(-5, travelers)
  road.move(0, move)
  places(road)
}

test "a walk is two spaces, and ends at home" {
  expect after_move([(4, 5), (4, 6)], :walk) == [(6, 5), (4, 6)]
  expect after_move([(12, 5)], :walk) == [(13, 5)]
  expect after_move([(13, 5)], :walk) fails BadMove.not_on_the_road
}

test "a coin is planted within two spaces of where the step lands" {
  near = each(3..=7)
  expect after_move([(4, 5), (near, 6)], :plant(1)) == [(5, 4), (near, 7)]
  expect after_move([(4, 5), (each(2, 8), 6)], :plant(1)) fails BadMove.not_nearby
}

test "a coin can be planted on the step home, but not on someone who is home" {
  expect after_move([(12, 5), (11, 6)], :plant(1)) == [(13, 4), (11, 7)]
  expect after_move([(11, 5), (13, 6)], :plant(1)) fails BadMove.not_nearby
}

test "planting takes a coin, and someone else to give it to" {
  expect after_move([(4, 0), (4, 6)], :plant(1)) fails BadMove.empty_pack
  expect after_move([(4, 5), (4, 6)], :plant(0)) fails BadMove.own_pack
  expect after_move([(4, 5), (4, 6)], :plant(each(-1, 2))) fails BadMove.not_nearby
}

test "the chest follows the richest who isn't home, and then the one farthest from home" {
  expect road_with(0, [(5, 4), (9, 8), (13, 12)]).quarry() == 1
  expect road_with(0, [(7, 8), (5, 8), (6, 8), (1, 7)]).quarry() == 1
  expect road_with(0, [(5, 8), (5, 8), (5, 7)]).quarry() == 1
  expect road_with(0, [(13, 8), (13, 8)]).quarry() is none
}

test "the chest leaps over the poorer, and leaves alone one that it lands on" {
  var road = road_with(2, [(3, 4), (5, 7), (6, 8)])
  expect road.bound() is none
  expect road.chest == 5 and places(road) == [(3, 4), (5, 7), (6, 8)]
}

test "the chest stops at the richest, from either side, and empties only their pack" {
  var road = road_with(each(3..=9), [(6, 7), (6, 8)])
  expect road.bound() == Bite { seat: 1, coins: 8 }
  expect road.chest == 6 and places(road) == [(6, 7), (6, 0)]
}

test "the chest turns back for someone that it has passed" {
  var road = road_with(9, [(12, 7), (5, 8)])
  expect road.bound() is none and road.chest == 6
}
