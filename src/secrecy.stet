// The proof that a Sight gives nothing away. None of this runs.
part of sight

// Two unfinished races look the same from a seat if they differ only in what's hidden from it.
// That's the others' loot and coins, whom they planted on, and how much the chest took from them.
pub proof fn secrets_stay_hidden(one: Race, other: Race, seat: Int) {
  require races_match(one, other, seat)
  claim Sight(one, seat) == Sight(other, seat)

  prove every i, step in one.steps {
    frame_of(step, :traveler(seat)) == frame_of(other.steps[i], :traveler(seat))
  } by {
    frames_match(step, other.steps[i], seat)
  }

  proof filter_same(
    one.road.seats(),
    it => one.road.is_within_reach(seat, it),
    it => other.road.is_within_reach(seat, it),
  )
}

proof fn frames_match(one: Step, other: Step, seat: Int) {
  require steps_match(one, other, seat)
  claim frame_of(one, :traveler(seat)) == frame_of(other, :traveler(seat))

  if one.event is :bounded(from, none) {
    proof filter_same(
      one.road.seats(),
      it => is_suspect(one.road, from, it),
      it => is_suspect(other.road, from, it),
    )
  }
}

pub spec fn races_match(one: Race, other: Race, seat: Int) -> Bool {
  one.turn is not none
    and one.turn == other.turn
    and one.round == other.round
    and roads_match(one.road, other.road, seat)
    and one.steps.size == other.steps.size
    and every i, step in one.steps { steps_match(step, other.steps[i], seat) }
}

spec fn steps_match(one: Step, other: Step, seat: Int) -> Bool {
  one.round == other.round
    and events_match(one.event, other.event, seat)
    and roads_match(one.road, other.road, seat)
}

pub spec fn roads_match(one: Road, other: Road, seat: Int) -> Bool {
  one.home == other.home
    and one.chest == other.chest
    and one.travelers.size == other.travelers.size
    and every i, traveler in one.travelers {
      traveler.space == other.travelers[i].space
        and (i != seat or traveler.coins == other.travelers[i].coins)
    }
}

pub spec fn events_match(one: Event, other: Event, seat: Int) -> Bool {
  one == other or match (one, other) {
    (:moved(giver, :plant(receiver)), :moved(other_giver, :plant(other_receiver))) => {
      giver == other_giver and giver != seat and receiver != seat and other_receiver != seat
    }
    (:bounded(from, some(bite)), :bounded(other_from, some(other_bite))) => {
      from == other_from and bite.seat == other_bite.seat and bite.seat != seat
    }
    else => false
  }
}
