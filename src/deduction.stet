// Which turns may play themselves. Everyone sees it when one does, so that can only rest on what
// each person in the race could work out for themselves. `people` has their seats, and `limits` has
// the most that each seat could have packed.
part soundness

import ../share/rulebook { Loot }
import ./race { Event, Race }
import ./road { Road }

// Whether every person can tell that this seat has no plant to make.
pub fn plainly_cannot_plant(race: Race, seat: Int, limits: [Loot], people: [Int]) -> Bool {
  if race.road.nearby(seat).is_empty() { return true }
  if most_coins(race, limits, people)[seat] > 0 { return false }
  if race.road.travelers[seat].coins > 0 { panic("no pack holds more than it could") }
  true
}

// The most that each seat could be carrying.
fn most_coins(race: Race, limits: [Loot], people: [Int]) -> List<Int> {
  tally(most_at_the_gate(race.steps[0].road, limits, people), clues_of(race, people))
}

// Loot is no secret if there's no other person to keep it from.
fn most_at_the_gate(road: Road, limits: [Loot], people: [Int]) -> List<Int> {
  List.filled_by(road.travelers.size, seat => {
    if people.all(person => person == seat) { road.travelers[seat].coins } else { limits[seat] }
  })
}

// What one step tells every person about one pack.
type Clue =
  | nothing
  | gave
  | may_have_got
  | emptied
  | no_richer_than(seat: Int)
  | poorer_than(seat: Int)

// By step, and then by seat.
fn clues_of(race: Race, people: [Int]) -> List<List<Clue>> {
  List.filled_by(race.steps.size - 1, i => {
    clues_from(race.steps[i].road, race.steps[i + 1].event, people)
  })
}

// `road` is as it was just before the event.
fn clues_from(road: Road, event: Event, people: [Int]) -> List<Clue> {
  List.filled_by(road.travelers.size, seat => clue_about(seat, road, event, people))
}

fn clue_about(seat: Int, road: Road, event: Event, people: [Int]) -> Clue {
  match event {
    :moved(giver, :plant(_)) if giver == seat => :gave
    :moved(giver, :plant(receiver)) if road.is_within_reach(giver, seat) => {
      is_possible = receiver == seat or people.any(it => is_left_guessing(it, seat, road, giver))
      if is_possible { :may_have_got } else { :nothing }
    }
    :bounded(_, some(bite)) if bite.seat == seat => :emptied
    :bounded(_, some(bite)) if road.is_on_road(seat) => {
      // The chest takes the richest, and in a tie the one farthest from home, and then the later.
      (space, victim_space) = (road.travelers[seat].space, road.travelers[bite.seat].space)
      is_taken_in_a_tie = space < victim_space or (space == victim_space and seat > bite.seat)
      if is_taken_in_a_tie { :poorer_than(bite.seat) } else { :no_richer_than(bite.seat) }
    }
    else => :nothing
  }
}

// Whether this person might not know if `seat` got the giver's coin. A bystander knows if they got
// it themselves, so they're only in doubt if there was a third it could have gone to.
fn is_left_guessing(person: Int, seat: Int, road: Road, giver: Int) -> Bool {
  person != giver
    and person != seat
    and road.nearby(giver).any(third => third != seat and third != person)
}

fn tally(at_the_gate: [Int], clues: [List<Clue>]) -> List<Int> {
  claim every race: Race {
    if are_true(clues, race) and are_enough(at_the_gate, race.steps[0].road) {
      are_enough(result, race.road)
    }
  }

  var most: List<Int> = at_the_gate
  for i, told in clues {
    invariant every race: Race {
      if are_true(clues, race) and are_enough(at_the_gate, race.steps[0].road) {
        are_enough(most, race.steps[i].road)
      }
    }

    most = narrowed(most, told)
  }

  most
}

fn narrowed(most: [Int], clues: [Clue]) -> List<Int> {
  List.filled_by(most.size, seat => match clues[seat] {
    :nothing => most[seat]
    :gave => most[seat] - 1
    :may_have_got => most[seat] + 1
    :emptied => 0
    :no_richer_than(victim) => min(most[seat], most[victim])
    :poorer_than(victim) => min(most[seat], most[victim] - 1)
  })
}
