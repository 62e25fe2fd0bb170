// The game's numbers, which the server enforces and the page explains.

pub const min_travelers = 2
pub const min_expedition_travelers = 3  // With two, one early plant keeps the other from scoring.
pub const max_travelers = 6
pub const min_loot = 3
pub const max_loot = 12
pub const min_road_length = 7
pub const max_road_length = 25
pub const min_legs = 2
pub const max_legs = 6
pub const hoard_per_leg = 7

// These are in spaces.
pub const walking_stride = 2
pub const planting_stride = 1
pub const planting_reach = 2
pub const chest_stride = 3

// An odd length leaves everyone a step to spare. On an even one, a single plant would get its giver
// home a round after the rest, alone with the chest, so nobody would ever plant.
pub type RoadLength = Int
  where min_road_length <= it <= max_road_length and it % 2 == 1,
    "Choose an odd number of spaces, from 7 to 25."

pub type Loot = Int where min_loot <= it <= max_loot, "Take from 3 to 12 coins."

pub const min_camp_time = 2m

pub type LegCount = Int where min_legs <= it <= max_legs, "An expedition has 2 to 6 legs."

// A seat is a traveler's place in the turn order, counted from 0.
pub type Move = walk | plant(seat: Int)

pub table Pace | turn_time: Duration | label: Str {
  brisk        | 30s                 | "30 seconds"
  steady       | 2m                  | "2 minutes"
  leisurely    | 24h                 | "1 day"
}

// What the host chooses. `legs` is none for a single race.
pub data Terms { road_length: RoadLength, pace: Pace, legs: LegCount? = none }

pub fn Terms.is_expedition(self) -> Bool { @legs is not none }

pub fn Terms.leg_count(self) -> Int { @legs else 1 }

pub fn Terms.camp_time(self) -> Duration { max(@pace.turn_time, min_camp_time) }

pub fn Terms.fewest_travelers(self) -> Int {
  if @is_expedition() { min_expedition_travelers } else { min_travelers }
}

// Each traveler in a race wears a different color.
pub type Cloak = red | blue | green | yellow | purple | pink

// The space where the chest starts. The gate is space 0, so this is negative. The chest gains a
// space each round, and from here it has time to catch half of a party that only walks.
pub fn lair(road_length: RoadLength, travelers: Size) -> Int {
  rounds_to_walk_home = road_length.ceil_div(walking_stride)
  min(-1, travelers / 2 - rounds_to_walk_home)
}

expect lair(13, 4) == -5 and lair(7, 6) == -1 and lair(25, 2) == -12

// `hauls` has the coins that each traveler brought home, and `haul` is one of them.
pub fn is_winning(haul: Int, hauls: [Int]) -> Bool {
  claim result == (haul >= 1 and every other in hauls { other <= haul })

  haul > 0 and not hauls.any(other => other > haul)
}

test "the most coins win, a tie is shared, and empty hands win nothing" {
  expect is_winning(7, [7, 0, 6]) and not is_winning(6, [7, 0, 6])
  expect is_winning(7, [7, 7])
  expect not is_winning(0, [0, 0])
}
