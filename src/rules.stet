// How a saved race may change. `State.rules` applies these to every change, whatever made it. A row
// is none before it's added, and after it's removed.
import ../share/rulebook { max_travelers }
import ./game { Game, Seat }

pub fn keeps_terms(before: Game?, after: Game?) -> Bool {
  (some(was), some(now)) = (before, after) else return true
  was.terms == now.terms and was.host_id == now.host_id
}

pub fn is_fair_party(seats: [Seat]) -> Bool {
  seats.size <= max_travelers
    and seats.all(seat => seats.count(other => other.user_id == seat.user_id) == 1)
}

pub fn only_seats_self(before: Game?, after: Game?, user_id: Str) -> Bool {
  now = after else return true
  now.seats.all(seat => seat.user_id == user_id or (before is some(was) and was.seats.has(seat)))
}

pub fn only_host_unseats(before: Game?, after: Game?, user_id: Str) -> Bool {
  was = before else return true
  if was.host_id == user_id { return true }
  now = after else return false
  was.seats.all(seat => seat.user_id == user_id or now.seats.has(seat))
}
