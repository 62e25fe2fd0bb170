// The proof that an expedition's hoards, totals and order are what the rules say. `State.rules`
// makes sure that a leg is recorded in no other way. None of this runs.
import ./game { Game, Seat, hauled_on, packed_on }
import ./race { Race }
import ./referee { recorded }

// Nothing changes until the leg is over. Then each traveler's own loot comes out of their hoard,
// and their own haul is added to their total.
pub fn leg_is_settled(game: Game, race: Race, now: Moment, seat: Int) -> Game {
  require game.terms.is_expedition() and game.has_distinct_cloaks()
  require 0 <= seat < game.seats.size
  claim is_settled(game, result, race, seat)

  recorded(game, race, now)
}

spec fn is_settled(before: Game, after: Game, race: Race, seat: Int) -> Bool {
  if race.turn is not none { return after.finished_legs == before.finished_legs }
  (cloak, traveler) = (before.seats[seat].cloak, race.road.travelers[seat])
  packed_on(after.finished_legs, cloak) == packed_on(before.finished_legs, cloak) + traveler.loot
    and hauled_on(after.finished_legs, cloak)
      == hauled_on(before.finished_legs, cloak) + traveler.coins
}

// Of any two in the coming order, the first has the lower total, or they tie and were that way
// round.
pub fn lowest_total_moves_first(game: Game, i: Int, j: Int) -> List<Seat> {
  require 0 <= i < j < game.seats.size
  spec first = hauled_on(game.finished_legs, result[i].cloak)
  spec second = hauled_on(game.finished_legs, result[j].cloak)
  claim first < second or (first == second and appears_before(game.seats, result[i], result[j]))

  game.coming_order()
}
