// What one traveler knows of a race. This is all that a page or a bot is ever given.
part honesty
part secrecy

import ../share/rulebook { RoadLength }
import ./race { Event, Race, Step }
import ./road { Road, is_fair }

// Here and in a Piece, none stands for something that's hidden from the viewer.
pub type Happening =
  | set_off
  | walked(seat: Int)
  | planted(seat: Int, receiver: Int?)
  | bounded(from: Int, suspects: List<Int>)
  | bit(seat: Int, coins: Int?)

pub data Piece { space: Int, coins: Int? }

// One thing that happened, and the board as it was just afterward. The pieces are by seat.
pub data Frame { round: Int, happening: Happening, chest: Int, pieces: List<Piece> }

pub data Sight {
  seat: Int,  // the viewer's
  home: RoadLength,
  round: Int,
  turn: Int?,
  frames: List<Frame>,
  within_reach: List<Int>,  // the seats that would be nearby if the viewer took one step
}

pub fn Sight.new(race: Race, seat: Int) -> Sight {
  claim is_honest(result, race, seat)
  claim offers_fair_plants(result, race.road, seat)

  viewer: Viewer = if race.turn is none { :hindsight } else { :traveler(seat) }
  Sight {
    seat,
    home: race.road.home,
    round: race.round,
    turn: race.turn,
    frames: race.steps.map(step => frame_of(step, viewer)),
    within_reach: race.road.nearby(seat),
  }
}

// Every pack is opened once the race is over.
type Viewer = traveler(seat: Int) | hindsight

fn Viewer.sees_into(self, pack: Int) -> Bool { self == :hindsight or self == :traveler(pack) }

fn frame_of(step: Step, viewer: Viewer) -> Frame {
  Frame {
    round: step.round,
    happening: happening_of(step, viewer),
    chest: step.road.chest,
    pieces: step.road.seats().map(seat => piece_of(step.road, seat, viewer)),
  }
}

fn piece_of(road: Road, seat: Int, viewer: Viewer) -> Piece {
  claim result.space == road.travelers[seat].space
  claim if viewer == :traveler(seat) { result.coins == road.travelers[seat].coins }

  traveler = road.travelers[seat]
  Piece { space: traveler.space, coins: only_if(viewer.sees_into(seat), traveler.coins) }
}

fn happening_of(step: Step, viewer: Viewer) -> Happening {
  match step.event {
    :set_off => :set_off
    :moved(seat, :walk) => :walked(seat)
    :moved(seat, :plant(receiver)) => {
      :planted(seat, only_if(viewer.sees_into(seat) or viewer.sees_into(receiver), receiver))
    }
    :bounded(_, some(bite)) => :bit(bite.seat, only_if(viewer.sees_into(bite.seat), bite.coins))
    :bounded(from, none) if viewer is :hindsight => {
      :bounded(from, step.road.seats().filter(seat => step.road.quarry() == seat))
    }
    :bounded(from, none) => {
      :bounded(from, step.road.seats().filter(seat => is_suspect(step.road, from, seat)))
    }
  }
}

// Anyone can work this out from the board. The chest stopped short, so the one that it's following
// is farther along in the direction that it took.
fn is_suspect(road: Road, from: Int, seat: Int) -> Bool {
  if not road.is_on_road(seat) { return false }
  space = road.travelers[seat].space
  if road.chest > from { space > road.chest } else { space < road.chest }
}

fn only_if(is_shown: Bool, secret: Int) -> Int? {
  if is_shown { secret } else { none }
}
