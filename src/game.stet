// What everyone in a race may know about it: who is going, on what terms, and how far it has got.
import ../share/rulebook { Cloak, Loot, Terms, hoard_per_leg, max_loot, max_travelers, min_loot }

// A seat that has no user is a bot's.
pub data Seat { id: Text, user_id: Text?, cloak: Cloak }

pub type Stage =
  | gathering
  | racing(round: Int, seat: Int, due: Moment)  // whose turn it is, and until when
  | finished(hauls: List<Int>, at: Moment)      // the coins that each seat brought home in all
  | camping(due: Moment)                        // between two legs

// What the traveler in this cloak packed for a leg, and what they brought home.
pub data Tally { cloak: Cloak, loot: Loot, haul: Int }

// The tallies are in that leg's order of turns.
pub data FinishedLeg { tallies: List<Tally> }

// The seats are in the order of joining until the race starts, and then in the order of turns.
// At camp they're still in the order of the leg that has ended.
pub data Game {
  host_id: Text,
  terms: Terms,
  seats: List<Seat> = [],
  opened_at: Moment,
  stage: Stage = :gathering,
  rematch_code: Text? = none,
  barred_ids: List<Text> = [],            // the people whom the host has removed
  finished_legs: List<FinishedLeg> = [],  // A single race has none.
  drawn_ids: List<Text> = [],             // the people who didn't pack in time for the latest leg
  turn_plays_itself: Bool = false,        // The turn that's waiting is a person's, with no choice.
}

pub fn Game.seat_of(self, user_id: Str) -> Int? {
  claim if result is some(seat) { @seats.get(seat)?.user_id == user_id }

  @seats.find_where(seat => seat.user_id == user_id)
}

pub fn Game.has_player(self, user_id: Str) -> Bool {
  claim result == any seat in @seats { seat.user_id == user_id }

  @seat_of(user_id) is not none
}

pub fn Game.is_packing(self) -> Bool { @stage is :gathering | :camping(_) }

pub fn Game.is_bot(self, seat: Int) -> Bool { @seats[seat].user_id is none }

// The seats that aren't bots'.
pub fn Game.people(self) -> List<Int> {
  List.filled_by(@seats.size, seat => seat).filter(seat => not @is_bot(seat))
}

pub fn Game.has_distinct_cloaks(self) -> Bool {
  @seats.all(seat => @seats.count(other => other.cloak == seat.cloak) == 1)
}

// Gives none if the race is full.
pub fn Game.spare_cloak(self) -> Cloak? {
  if @seats.size >= max_travelers { return none }
  Cloak.all.first_where(cloak => not @seats.any(seat => seat.cloak == cloak))
}

// ## Expeditions
// Hoards and totals are worked out from the finished legs, so they can't tell of the present one.

// The leg that's being packed for or run, counted from 1, or the last once it's all over.
pub fn Game.leg(self) -> Int {
  claim if @finished_legs.size < (@terms.legs else 1) { result == @finished_legs.size + 1 }

  min(@finished_legs.size + 1, @terms.leg_count())
}

pub fn FinishedLeg.tally(self, cloak: Cloak) -> Tally {
  @tallies.first_where(it => it.cloak == cloak) else panic("the whole party runs each leg")
}

pub fn Game.hoard(self, cloak: Cloak) -> Int {
  claim result == 7 * (@terms.legs else 1) - packed_on(@finished_legs, cloak)

  hoard_per_leg * @terms.leg_count() - @finished_legs.sum(leg => Int(leg.tally(cloak).loot))
}

pub fn Game.total(self, cloak: Cloak) -> Int {
  claim result == hauled_on(@finished_legs, cloak)

  @finished_legs.sum(leg => leg.tally(cloak).haul)
}

pub spec fn packed_on(legs: [FinishedLeg], cloak: Cloak) -> Int {
  legs.sum(leg => if leg.tallies.first_where(it => it.cloak == cloak) is some(tally) {
    Int(tally.loot)
  } else {
    0
  })
}

pub spec fn hauled_on(legs: [FinishedLeg], cloak: Cloak) -> Int {
  legs.sum(leg => leg.tallies.first_where(it => it.cloak == cloak)?.haul else 0)
}

// The totals are by seat.
pub spec fn Game.has_totals(self, totals: [Int]) -> Bool {
  totals.size == @seats.size
    and every i, seat in @seats { totals[i] == hauled_on(@finished_legs, seat.cloak) }
}

// The most that a traveler may pack for the present leg. A single race has no hoards.
pub fn Game.most_loot(self, cloak: Cloak) -> Loot {
  claim every loot: Loot { (loot <= result) == @can_spare(cloak, loot) }

  legs = @terms.legs else return max_loot
  later_legs = legs - @finished_legs.size - 1
  Loot.of(min(max_loot, @hoard(cloak) - min_loot * later_legs))
    else panic("a hoard always has enough for the legs to come")
}

// Taking this much for the present leg would leave 3 coins for each later one.
pub spec fn Game.can_spare(self, cloak: Cloak, loot: Int) -> Bool {
  legs = @terms.legs else return true
  7 * legs - packed_on(@finished_legs, cloak) - loot >= 3 * (legs - @finished_legs.size - 1)
}

// The loots are by seat.
pub spec fn Game.can_all_spare(self, loots: [Loot]) -> Bool {
  loots.size == @seats.size and every i, seat in @seats { @can_spare(seat.cloak, loots[i]) }
}

// By seat.
pub fn Game.loot_limits(self) -> List<Loot> { @seats.map(seat => @most_loot(seat.cloak)) }

// The order of turns for the next leg. The sort is stable, so equal totals keep their order.
pub fn Game.coming_order(self) -> List<Seat> {
  claim is_permutation(result, @seats)

  @seats.sorted_by(seat => @total(seat.cloak))
}
