// What everyone in a race may know about it: who is going, and on what terms.
import ../share/rulebook { Cloak, Terms, max_travelers }

pub data Seat { id: Text, user_id: Text, cloak: Cloak }

pub data Game { host_id: Text, terms: Terms, seats: List<Seat> = [], opened_at: Moment }

pub fn Game.seat_of(self, user_id: Str) -> Int? {
  @seats.find_where(seat => seat.user_id == user_id)
}

pub fn Game.has_player(self, user_id: Str) -> Bool {
  claim result == any seat in @seats { seat.user_id == user_id }

  @seat_of(user_id) is not none
}

// Gives none if the race is full.
pub fn Game.spare_cloak(self) -> Cloak? {
  if @seats.size >= max_travelers { return none }
  Cloak.all.first_where(cloak => not @seats.any(seat => seat.cloak == cloak))
}
