// What everyone in a race may know about it: who is going, on what terms, and how far it has got.
import ../share/rulebook { Cloak, Terms, max_travelers }

// A seat that has no user is a bot's.
pub data Seat { id: Text, user_id: Text?, cloak: Cloak }

pub type Stage =
  | gathering
  | racing(round: Int, seat: Int, due: Moment)  // whose turn it is, and until when
  | finished(hauls: List<Int>, at: Moment)      // the coins that each seat brought home

// The seats are in the order of joining until the race starts, and then in the order of turns.
pub data Game {
  host_id: Text,
  terms: Terms,
  seats: List<Seat> = [],
  opened_at: Moment,
  stage: Stage = :gathering,
  rematch_code: Text? = none,
  barred_ids: List<Text> = [],  // the people whom the host has removed
}

pub fn Game.seat_of(self, user_id: Str) -> Int? {
  claim if result is some(seat) { @seats.get(seat)?.user_id == user_id }

  @seats.find_where(seat => seat.user_id == user_id)
}

pub fn Game.has_player(self, user_id: Str) -> Bool {
  claim result == any seat in @seats { seat.user_id == user_id }

  @seat_of(user_id) is not none
}

pub fn Game.is_bot(self, seat: Int) -> Bool { @seats[seat].user_id is none }

pub fn Game.has_distinct_cloaks(self) -> Bool {
  @seats.all(seat => @seats.count(other => other.cloak == seat.cloak) == 1)
}

// Gives none if the race is full.
pub fn Game.spare_cloak(self) -> Cloak? {
  if @seats.size >= max_travelers { return none }
  Cloak.all.first_where(cloak => not @seats.any(seat => seat.cloak == cloak))
}
