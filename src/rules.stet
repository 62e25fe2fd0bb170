// How a saved race may change. `State.rules` applies these to every change, whatever made it. A row
// is none before it's added, and after it's removed.
import server/private_rows { Private }
import ../share/rulebook { max_travelers }
import ./game { Game, Seat }
import ./state { SavedRace }

pub fn keeps_terms(before: Game?, after: Game?) -> Bool {
  (some(was), some(now)) = (before, after) else return true
  was.terms == now.terms and was.host_id == now.host_id
}

pub fn stays_fair(before: Game?, after: Game?) -> Bool {
  now = after else return true
  is_fair_party(now.seats) or (before is some(was) and not is_fair_party(was.seats))
}

fn is_fair_party(seats: [Seat]) -> Bool {
  seats.size <= max_travelers
    and seats.all(
      seat => seat.user_id is none or seats.count(other => other.user_id == seat.user_id) == 1
    )
}

// The host answers for the bots.
pub fn only_seats_self(before: Game?, after: Game?, user_id: Str) -> Bool {
  now = after else return true
  now.seats.all(
    seat => (seat.user_id else now.host_id) == user_id
      or (before is some(was) and was.seats.has(seat))
  )
}

pub fn only_host_unseats(before: Game?, after: Game?, user_id: Str) -> Bool {
  was = before else return true
  if was.host_id == user_id { return true }
  now = after else return false
  was.seats.all(seat => seat.user_id == user_id or now.seats.has(seat))
}

pub fn keeps_party(before: Game?, after: Game?) -> Bool {
  was = before else return true
  was.stage is :gathering
    or (after is some(now) and now.seats == was.seats and now.stage is not :gathering)
}

// The server's own clock has no user.
pub fn may_advance(before: Game?, user_id: Str, now: Moment) -> Bool {
  game = before else return false
  match game.stage {
    :gathering => game.host_id == user_id
    :racing(_, seat, due) =>
      game.seats.get(seat)?.user_id == user_id or (user_id.is_empty() and now >= due)
    :finished(_, _) => false
  }
}

pub fn keeps_history(before: Private<SavedRace>?, after: Private<SavedRace>?) -> Bool {
  old_row = before else return true
  new_row = after else return false
  reader = private_rows.read_as(old_row.owner)
  was = old_row.read(reader)?.race else return false
  now = new_row.read(reader)?.race else return false
  now.steps.size > was.steps.size and now.steps[..was.steps.size] == was.steps
}

// A game's stage is the public copy of its race's progress.
pub fn are_in_step(game: Game?, saved: Private<SavedRace>?) -> Bool {
  row = saved else return false
  race = row.read(private_rows.read_as(row.owner))?.race else return false
  match game?.stage {
    some(:racing(round, seat, _)) => race.round == round and race.turn == seat
    some(:finished(hauls, _)) =>
      race.turn is none and hauls == race.road.travelers.map(it => it.coins)
    else => false
  }
}
