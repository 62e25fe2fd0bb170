// What a Sight has to show, since one that showed nothing would keep every secret. None of this
// runs.
part of sight

spec fn is_honest(sight: Sight, race: Race, seat: Int) -> Bool {
  (sight.seat, sight.home, sight.round, sight.turn) == (seat, race.road.home, race.round, race.turn)
    and sight.frames.size == race.steps.size
    and every i, step in race.steps { shows_step(sight.frames[i], step, seat, race.turn is none) }
}

spec fn shows_step(frame: Frame, step: Step, seat: Int, is_over: Bool) -> Bool {
  frame.round == step.round
    and frame.chest == step.road.chest
    and shows_event(frame.happening, step, seat, is_over)
    and frame.pieces.size == step.road.travelers.size
    and every owner, traveler in step.road.travelers {
      frame.pieces[owner].space == traveler.space
        and frame.pieces[owner].coins == told(traveler.coins, is_over or owner == seat)
    }
}

spec fn shows_event(happening: Happening, step: Step, seat: Int, is_over: Bool) -> Bool {
  match step.event {
    :set_off => happening == :set_off
    :moved(walker, :walk) => happening == :walked(walker)
    :moved(giver, :plant(receiver)) => {
      happening == :planted(giver, told(receiver, is_over or seat == giver or seat == receiver))
    }
    :bounded(_, some(bite)) => {
      happening == :bit(bite.seat, told(bite.coins, is_over or seat == bite.seat))
    }
    :bounded(from, none) => {
      happening is :bounded(shown_from, suspects) and shown_from == from and every other: Int {
        suspects.has(other) == fits_clue(step.road, from, other, is_over)
      }
    }
  }
}

// During the race, that's anyone on the road whom the chest was heading for and hasn't come to.
spec fn fits_clue(road: Road, from: Int, seat: Int, is_over: Bool) -> Bool {
  if is_over { return road.quarry() == seat }
  if not road.is_on_road(seat) { return false }
  space = road.travelers[seat].space
  from < road.chest < space or space < road.chest <= from
}

spec fn told(fact: Int, is_entitled: Bool) -> Int? {
  if is_entitled { fact } else { none }
}

spec fn offers_fair_plants(sight: Sight, road: Road, seat: Int) -> Bool {
  if road.travelers.get(seat) is some(viewer) and viewer.coins > 0 {
    every other: Int {
      sight.within_reach.has(other) == is_fair(road, seat, :plant(other))
    }
  }
}

// When the chest falls short, the clue that it leaves never clears the one that it's following.
pub fn followed_is_a_suspect(take road: Road, round: Int, viewer_seat: Int) -> Bool {
  claim result

  followed = road.quarry() else return true
  from = road.chest
  if road.bound() is not none { return true }
  prove is_suspect(road, from, followed) and road.seats()[followed] == followed
  step = Step { round, event: :bounded(from, none), road }
  happening_of(step, :traveler(viewer_seat)) is :bounded(_, suspects) and suspects.has(followed)
}
