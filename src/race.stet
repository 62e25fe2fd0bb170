// A race from the gate to the last arrival: whose turn it is, and all that has happened.
import server/store
import ../share/rulebook { Loot, Move, RoadLength }
import ./road { BadMove, Bite, Road, Traveler, is_fair }

pub type Event = set_off | moved(seat: Int, move: Move) | bounded(from: Int, bite: Bite?)

// An event, and the road as it was just afterward.
pub data Step { round: Int, event: Event, road: Road }

pub type Race {
  pub readonly road: Road,
  pub readonly round: Int = 1,
  pub readonly turn: Int?,  // the seat that moves next
  pub readonly steps: List<Step>,
}
  // The race goes on for as long as anyone is on the road, and never waits for someone who is home.
  claim if @turn is some(seat) { @road.is_on_road(seat) } else { is_empty_from(@road, 0) }
  // Players are shown the steps, so the last of those has to be up to date.
  claim @steps.last()?.road == @road

pub Race is store.Row

spec fn is_empty_from(road: Road, first: Int) -> Bool {
  every seat in first..road.travelers.size { not road.is_on_road(seat) }
}

pub fn Race.new(road_length: RoadLength, loots: [Loot]) -> Race {
  // Everyone is at the gate with their own loot, and the chest is behind them.
  claim result.road.home == road_length and result.road.chest < 0
  claim result.loots() == loots
  claim every seat, loot in loots {
    result.road.travelers[seat] == Traveler { loot, coins: loot, space: 0 }
  }

  claim result.round == 1 and (loots.is_empty() or result.turn == 0)
  claim result.steps == [Step { round: 1, event: :set_off, road: result.road }]

  road = Road(road_length, loots)
  Race { road, turn: next_on_road(road, 0), steps: [Step { round: 1, event: :set_off, road }] }
}

// What each seat set off with.
pub fn Race.loots(self) -> List<Loot> { @road.travelers.map(traveler => traveler.loot) }

// What each seat is carrying, which is its haul once the race is over.
pub fn Race.packs(self) -> List<Int> { @road.travelers.map(traveler => traveler.coins) }

// Makes a move for whoever's turn it is. If that ends the round, the chest moves too.
pub fn Race.take_turn(edit self, move: Move) {
  claim succeeds == (old @turn is some(mover) and is_fair(old @road, mover, move))
  claim if fails { identical(self, old self) }
  claim @loots() == old @loots()
  claim if succeeds and old @turn is some(mover) {
    @road == road_after_turn(old @road, mover, move)
      and @turn == (next_on_road(@road, mover + 1) else next_on_road(@road, 0))
  }

  claim if succeeds and old @turn is some(mover) {
    @steps == old @steps + steps_of_turn(old @road, old @round, mover, move)
      and @round == old @round + (if ends_round(@road, mover) { 1 } else { 0 })
  }

  // This follows from the claim above. It's here to keep the proofs of `State.rules` short.
  claim if succeeds and old @turn is some(mover) {
    @steps.get(old @steps.size)?.event == :moved(mover, move)
  }

  // The story and the results are read from the events, so none may misreport a step or a coin.
  claim every i in (old @steps.size)..@steps.size { is_true_account(@steps[i - 1].road, @steps[i]) }

  seat = @turn else fail BadMove.not_on_the_road
  var road = @road
  road.move(seat, move)
  @steps.push(Step { round: @round, event: :moved(seat, move), road })

  var next = next_on_road(road, seat + 1)
  if next is none and next_on_road(road, 0) is some(first) {
    from = road.chest
    bite = road.bound()
    @steps.push(Step { round: @round, event: :bounded(from, bite), road })
    @round += 1
    next = first
  }

  (@road, @turn) = (road, next)
}

// The chest bounds once when the last traveler on the road has moved, and at no other time.
spec fn road_after_turn(before: Road, seat: Int, move: Move) -> Road {
  var road = before
  road.move(seat, move) catch _ { return before }
  if is_empty_from(road, seat + 1) { _ = road.bound() }
  road
}

// Nobody is left to move after this seat, but the race isn't over.
spec fn ends_round(road: Road, seat: Int) -> Bool {
  is_empty_from(road, seat + 1) and not is_empty_from(road, 0)
}

spec fn steps_of_turn(before: Road, round: Int, seat: Int, move: Move) -> [Step] {
  var road = before
  road.move(seat, move) catch _ { return [] }
  moved = Step { round, event: :moved(seat, move), road }
  if not ends_round(road, seat) { return [moved] }
  bite = road.bound()
  [moved, Step { round, event: :bounded(before.chest, bite), road }]
}

// The step's event explains all that became of each traveler's place and pack.
pub spec fn is_true_account(before: Road, step: Step) -> Bool {
  step.road.travelers.size == before.travelers.size and every seat, was in before.travelers {
    now = step.road.travelers[seat]
    (now.space != was.space) == (step.event is :moved(mover, _) and mover == seat)
      and now.coins - was.coins == match step.event {
        :moved(giver, :plant(_)) if giver == seat => -1
        :moved(_, :plant(receiver)) if receiver == seat => 1
        :bounded(_, some(bite)) if bite.seat == seat => -bite.coins
        else => 0
      }
  }
}

fn next_on_road(road: Road, first: Int) -> Int? {
  claim if result is some(next) {
    next >= first
      and road.is_on_road(next)
      and every skipped in first..next { not road.is_on_road(skipped) }
  } else {
    is_empty_from(road, first)
  }

  for seat in first..road.travelers.size {
    if road.is_on_road(seat) { return seat }
  }

  none
}
