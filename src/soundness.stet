// The proof that what's worked out about the packs is true, and gives no secret away. None of this
// runs.
part of deduction

import ../share/rulebook { Move, RoadLength }
import ./race { Step, is_true_account }
import ./road { is_fair, is_followed }
import ./sight { events_match, races_match, roads_match }

// Each move was fair, each bite was of the richest, and nothing else changed a pack.
pub spec fn was_played(race: Race) -> Bool {
  every i in 1..race.steps.size { follows(race.steps[i - 1].road, race.steps[i]) }
}

spec fn follows(before: Road, step: Step) -> Bool {
  is_true_account(before, step) and match step.event {
    :moved(seat, move) => is_fair(before, seat, move)
    :bounded(_, some(bite)) => {
      is_followed(before, bite.seat) and bite.coins == before.travelers[bite.seat].coins
    }
    else => true
  }
}

// `State.rules` lets a race be saved in just these two ways.
pub fn new_race_was_played(road_length: RoadLength, loots: [Loot]) -> Race {
  claim was_played(result)

  Race(road_length, loots)
}

pub fn next_race_was_played(edit race: Race, move: Move) {
  proved require was_played(race)
  claim was_played(race)

  race.take_turn(move)
}

// ## It's true

// So `plainly_cannot_plant` never finds a coin that it had ruled out.
pub fn no_pack_holds_more(race: Race, limits: [Loot], people: [Int]) -> List<Int> {
  proved require was_played(race)
  proved require every seat, traveler in race.steps[0].road.travelers {
    limits.get(seat) is some(limit) and traveler.coins <= limit
  }

  claim are_enough(result, race.road)

  (gate, clues) = (most_at_the_gate(race.steps[0].road, limits, people), clues_of(race, people))
  prove are_true(clues, race)
  prove are_enough(gate, race.steps[0].road)
  most_coins(race, limits, people)
}

spec fn are_enough(most: [Int], road: Road) -> Bool {
  most.size == road.travelers.size
    and every seat, traveler in road.travelers { traveler.coins <= most[seat] }
}

spec fn are_true(clues: [List<Clue>], race: Race) -> Bool {
  clues.size == race.steps.size - 1
    and every i, told in clues { fit_step(told, race.steps[i].road, race.steps[i + 1].road) }
}

spec fn fit_step(clues: [Clue], before: Road, after: Road) -> Bool {
  after.travelers.size == before.travelers.size
    and clues.size == before.travelers.size
    and every seat, clue in clues {
      (had, has) = (before.travelers[seat].coins, after.travelers[seat].coins)
      match clue {
        :nothing => has == had
        :gave => has == had - 1
        :may_have_got => has <= had + 1
        :emptied => has == 0
        :no_richer_than(victim) =>
          has == had and before.is_on_road(victim) and has <= before.travelers[victim].coins
        :poorer_than(victim) =>
          has == had and before.is_on_road(victim) and has < before.travelers[victim].coins
      }
    }
}

// ## It gives nothing away

// The races may differ in anything that's hidden from one of the people.
pub fn verdict_tells_nothing(
  one: Race,
  other: Race,
  viewer: Int,
  seat: Int,
  limits: [Loot],
  people: [Int],
) {
  proved require was_played(one) and was_played(other)
  proved require races_match(one, other, viewer) and people.has(viewer)
  claim if plainly_cannot_plant(one, seat, limits, people) returns verdict
      and plainly_cannot_plant(other, seat, limits, people) returns other_verdict {
    verdict == other_verdict
  }

  proof reach_matches(one.road, other.road, viewer, seat)
  proof clues_tell_nothing(one, other, viewer, people)
  proof gates_match(one.steps[0].road, other.steps[0].road, viewer, limits, people)
}

proof fn gates_match(one: Road, other: Road, viewer: Int, limits: [Loot], people: [Int]) {
  require roads_match(one, other, viewer) and people.has(viewer)
  claim if most_at_the_gate(one, limits, people) returns most
      and most_at_the_gate(other, limits, people) returns other_most {
    most == other_most
  }
}

proof fn clues_tell_nothing(one: Race, other: Race, viewer: Int, people: [Int]) {
  require was_played(one) and was_played(other)
  require races_match(one, other, viewer) and people.has(viewer)
  claim if clues_of(one, people) returns clues and clues_of(other, people) returns other_clues {
    clues == other_clues
  }

  prove every i in 0..one.steps.size - 1 {
    if clues_from(one.steps[i].road, one.steps[i + 1].event, people) returns clues
        and clues_from(other.steps[i].road, other.steps[i + 1].event, people) returns other_clues {
      clues == other_clues
    }
  } by {
    clues_match(
      one.steps[i].road,
      other.steps[i].road,
      one.steps[i + 1],
      other.steps[i + 1],
      viewer,
      people,
    )
  }
}

proof fn clues_match(
  one: Road,
  other: Road,
  step: Step,
  other_step: Step,
  viewer: Int,
  people: [Int],
) {
  require follows(one, step) and follows(other, other_step) and people.has(viewer)
  require roads_match(one, other, viewer) and events_match(step.event, other_step.event, viewer)
  claim if clues_from(one, step.event, people) returns clues
      and clues_from(other, other_step.event, people) returns other_clues {
    clues == other_clues
  }

  if step.event is :moved(giver, _) { reach_matches(one, other, viewer, giver) }
  prove every seat in 0..one.travelers.size {
    clue_about(seat, one, step.event, people) == clue_about(seat, other, other_step.event, people)
  } by {
    if step.event is :moved(giver, :plant(receiver))
        and other_step.event is :moved(_, :plant(other_receiver)) {
      prove one.seats()[receiver] == receiver and one.seats()[other_receiver] == other_receiver
      prove one.nearby(giver).has(receiver) and one.nearby(giver).has(other_receiver)

      // If the coin went two ways, the viewer can't tell that this seat is the one that got it.
      prove if receiver != other_receiver and (seat == receiver or seat == other_receiver) {
        is_left_guessing(viewer, seat, one, giver)
      }

      prove every person in people {
        is_left_guessing(person, seat, one, giver) == is_left_guessing(person, seat, other, giver)
      }
    }
  }
}

pub proof fn reach_matches(one: Road, other: Road, viewer: Int, giver: Int) {
  require roads_match(one, other, viewer)
  claim one.nearby(giver) == other.nearby(giver)

  proof filter_same(
    one.seats(),
    it => one.is_within_reach(giver, it),
    it => other.is_within_reach(giver, it),
  )
}
