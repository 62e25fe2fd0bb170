// Where everyone stands and what they carry, and the two things that change it: a traveler's move
// and the chest's bound. The claims spell out their numbers, so that they check the rulebook too.
import server/store
import ../share/rulebook {
  Loot, Move, RoadLength, chest_stride, planting_reach, planting_stride, walking_stride,
}

// `loot` is what they set off with, and `coins` is what's in their pack now.
pub data Traveler { loot: Loot, coins: Int, space: Int = 0 }

// The road runs from the dungeon's gate, which is space 0, to `home`.
pub type Road {
  pub readonly home: RoadLength,
  pub readonly travelers: List<Traveler>,  // by seat
  pub readonly chest: Int,
  pub readonly eaten: Int = 0,
}
  // Every coin is in a pack or in the chest, and no pack holds less than nothing.
  claim @travelers.sum(it => it.coins) + @eaten == @travelers.sum(it => it.loot)
  claim every traveler in @travelers { traveler.coins >= 0 and 0 <= traveler.space <= @home }
  // Once someone is home, nothing moves them or touches their pack.
  claim every method { leaves_home_alone(old self, self) }

pub Road is store.Row

spec fn leaves_home_alone(before: Road, after: Road) -> Bool {
  every seat, traveler in before.travelers {
    if traveler.space == before.home { after.travelers.get(seat) == traveler }
  }
}

pub type BadMove = not_on_the_road | empty_pack | own_pack | not_nearby

pub data Bite { seat: Int, coins: Int }

pub fn Road.new(home: RoadLength, loots: [Loot]) -> Road {
  claim result.home == home and result.travelers.size == loots.size
  claim result.chest < 0 and result.eaten == 0
  claim every seat, loot in loots {
    result.travelers[seat] == Traveler { loot, coins: loot, space: 0 }
  }

  Road {
    home,
    travelers: loots.map(loot => Traveler { loot, coins: loot }),
    chest: rulebook.lair(home, loots.size),
  }
}

pub fn Road.seats(self) -> List<Int> { List.filled_by(@travelers.size, seat => seat) }

pub fn Road.is_on_road(self, seat: Int) -> Bool {
  claim result == (0 <= seat < @travelers.size and @travelers[seat].space < @home)

  @travelers.get(seat) is some(traveler) and traveler.space != @home
}

// ## A traveler's move

pub fn Road.move(edit self, seat: Int, move: Move) {
  claim succeeds == is_fair(old self, seat, move)
  claim if fails { identical(self, old self) }
  claim @home == old @home and @chest == old @chest and @travelers.size == old @travelers.size
  claim if succeeds {
    every other, was in old @travelers {
      now = @travelers[other]
      (now.space, now.coins) == match move {
        :walk if other == seat => (min(was.space + 2, @home), was.coins)
        :plant(_) if other == seat => (was.space + 1, was.coins - 1)
        :plant(receiver) if other == receiver => (was.space, was.coins + 1)
        else => (was.space, was.coins)
      }
    }
  }

  if not @is_on_road(seat) { fail BadMove.not_on_the_road }
  match move {
    :walk => @walk(seat)
    :plant(receiver) => @plant(seat, receiver)
  }
}

pub spec fn is_fair(road: Road, seat: Int, move: Move) -> Bool {
  if not road.is_on_road(seat) { return false }
  :plant(receiver) = move else return true
  giver = road.travelers[seat]
  giver.coins > 0
    and receiver != seat
    and road.is_on_road(receiver)
    and -2 <= road.travelers[receiver].space - (giver.space + 1) <= 2
}

fn Road.walk(edit self, seat: Int) {
  require @is_on_road(seat)

  @travelers[seat].space = min(@travelers[seat].space + walking_stride, @home)
}

fn Road.plant(edit self, giver: Int, receiver: Int) {
  require @is_on_road(giver)

  if @travelers[giver].coins == 0 { fail BadMove.empty_pack }
  if receiver == giver { fail BadMove.own_pack }
  if not @is_within_reach(giver, receiver) { fail BadMove.not_nearby }

  @travelers[giver].space += planting_stride
  @travelers[giver].coins -= 1
  @travelers[receiver].coins += 1
}

pub fn Road.is_within_reach(self, giver: Int, receiver: Int) -> Bool {
  if giver == receiver or not @is_on_road(giver) or not @is_on_road(receiver) { return false }
  landing = @travelers[giver].space + planting_stride
  (@travelers[receiver].space - landing).abs() <= planting_reach
}

// The seats that would be nearby if this one took a step.
pub fn Road.nearby(self, giver: Int) -> List<Int> {
  @seats().filter(other => @is_within_reach(giver, other))
}

// ## The chest

// The seat that the chest is following, or none if everyone is home.
pub fn Road.quarry(self) -> Int? {
  claim if result is some(seat) {
    is_followed(self, seat)
  } else {
    every seat in 0..@travelers.size { not @is_on_road(seat) }
  }

  var best: Int? = none
  for seat in 0..@travelers.size {
    if not @is_on_road(seat) { continue }
    if best is some(rival) and is_tastier(@travelers[rival], @travelers[seat]) { continue }
    best = seat
  }

  best
}

fn is_tastier(one: Traveler, other: Traveler) -> Bool {
  one.coins > other.coins or (one.coins == other.coins and one.space < other.space)
}

// Nobody on the road is richer, and nobody as rich is farther from home. Of those who tie on both,
// this one goes last.
pub spec fn is_followed(road: Road, seat: Int) -> Bool {
  if not road.is_on_road(seat) { return false }
  followed = road.travelers[seat]
  every other_seat, other in road.travelers {
    if road.is_on_road(other_seat) and other.coins >= followed.coins {
      other.coins == followed.coins
        and (other.space > followed.space or (other.space == followed.space and other_seat <= seat))
    }
  }
}

// Moves the chest, and returns what it ate if it reached the traveler that it's following.
pub fn Road.bound(edit self) -> Bite? {
  claim if old @quarry() is some(followed) {
    prey = (old @travelers)[followed]
    gap = prey.space - old @chest
    if -3 <= gap <= 3 {
      @chest == prey.space and result == Bite { seat: followed, coins: prey.coins }
    } else {
      @chest == old @chest + (if gap > 0 { 3 } else { -3 }) and result is none
    }
  } else {
    @chest == old @chest and result is none
  }

  claim @home == old @home and @travelers.size == old @travelers.size
  claim every other, was in old @travelers {
    @travelers[other] == if result?.seat == other { Traveler { ..was, coins: 0 } } else { was }
  }

  seat = try @quarry()
  Traveler { space, coins, .. } = @travelers[seat]
  @chest = space.clamp(@chest - chest_stride, @chest + chest_stride)
  if @chest != space { return none }
  @travelers[seat].coins = 0
  @eaten += coins
  Bite { seat, coins }
}
