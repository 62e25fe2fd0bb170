// The game's numbers, which the server enforces and the page explains.

pub const min_road_length = 7
pub const max_road_length = 25

// A form shows the message that follows each `where`.
pub type RoadLength = Int
  where min_road_length <= it <= max_road_length, "Choose a road of 7 to 25 spaces."

pub table Pace | turn_time: Duration | label: Str {
  brisk        | 30s                 | "30 seconds"
  steady       | 2m                  | "2 minutes"
  leisurely    | 24h                 | "1 day"
}

// What the host chooses.
pub data Terms { road_length: RoadLength, pace: Pace }

// Each traveler in a race wears a different color.
pub type Cloak = red | blue | green | yellow | purple | pink
