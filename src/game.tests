import ../share/rulebook { LegCount }

// Each leg is given as (loot, haul) for red, blue and green.
fn after_legs(legs: LegCount?, results: [[(Loot, Int); 3]]) -> Game {
  Game {
    host_id: "ann",
    terms: Terms { road_length: 7, pace: :brisk, legs },
    seats: List.filled_by(3, i => Seat { id: "{i}", user_id: none, cloak: Cloak.all[i] }),
    opened_at: Moment.epoch(),
    finished_legs: results.map(leg => FinishedLeg {
      tallies: List.filled_by(3, i => Tally {
        cloak: Cloak.all[i],
        loot: leg[i].0,
        haul: leg[i].1,
      }),
    }),
  }
}

test "a hoard begins with 7 coins a leg, and a single race has none to limit its loot" {
  expect after_legs(2, []).hoard(:red) == 14 and after_legs(6, []).hoard(:red) == 42
  expect after_legs(2, []).loot_limits() == [11, 11, 11]
  expect after_legs(each(none, some(LegCount(3)), some(6)), []).loot_limits() == [12, 12, 12]
}

test "loot comes out of a hoard and leaves 3 for each later leg, and a haul never goes back in" {
  first = after_legs(3, [[(12, 0), (8, 8), (5, 5)]])
  expect first.seats.map(it => (first.hoard(it.cloak), first.total(it.cloak)))
    == [(9, 0), (13, 8), (16, 5)]
  expect first.leg() == 2 and first.loot_limits() == [6, 10, 12]

  second = after_legs(3, [[(12, 0), (8, 8), (5, 5)], [(6, 6), (4, 4), (9, 0)]])
  expect second.seats.map(it => (second.hoard(it.cloak), second.total(it.cloak)))
    == [(3, 6), (9, 12), (7, 5)]
  expect second.leg() == 3 and second.loot_limits() == [3, 9, 7]
}
