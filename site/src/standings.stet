// Each traveler's accounts for a race that's over, when nothing in its frames is hidden.
import fields
import ../../share/rulebook { is_winning }
import ../../src/sight { Frame }

pub data Standing {
  seat: Int,
  loot: Int,
  planted: Int,
  received: Int,
  eaten: Int,
  haul: Int,
  has_won: Bool,
}

pub Standing is fields.Fields

// Gives the largest haul first.
pub fn standings_of(frames: [Frame]) -> List<Standing> {
  (loots, hauls) = (packs(frames[0]), packs(frames[frames.size - 1]))
  var standings = List.filled_by(hauls.size, seat => Standing {
    seat,
    loot: loots[seat],
    planted: frames.count(it => it.happening is :planted(giver, _) and giver == seat),
    received: frames.count(it => it.happening is :planted(_, receiver) and receiver == seat),
    eaten: frames.sum(frame => eaten_in(frame, seat)),
    haul: hauls[seat],
    has_won: is_winning(hauls[seat], hauls),
  })

  standings.sort_by(standing => -standing.haul)
  standings
}

fn packs(frame: Frame) -> List<Int> {
  frame.pieces.map(piece => piece.coins else panic("every pack is open"))
}

fn eaten_in(frame: Frame, seat: Int) -> Int {
  if frame.happening is :bit(victim, some(coins)) and victim == seat { coins } else { 0 }
}
