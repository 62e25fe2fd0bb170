// The card headed "Where the coins went". It's of a race or a leg that's over, so nothing in its
// frames is hidden.
import fields
import extra/data_table
import ../../share/rulebook { is_winning }
import ../../src/games { LegView }
import ../../src/sight { Frame }
import ./traveler_cell { TravelerCell }

pub data Row { seat: Int, loot: Int, planted: Int, received: Int, eaten: Int, haul: Int }

pub Row is fields.Fields

// An expedition's leg has no winner of its own.
pub view Ledger(shown: LegView, is_expedition: Bool) {
  live rows = rows_of(shown.sight.frames)
  live hauls = @rows.map(it => it.haul)
  live columns = [
    data_table.column("traveler", "Traveler", has_data: false),
    data_table.column("loot", "Packed"),
    data_table.column("planted", "Planted"),
    data_table.column("received", "Received"),
    data_table.column("eaten", "Eaten"),
    data_table.column("haul", "Brought home"),
  ]

  // Whichever column it's sorted by, the larger haul comes first in a tie.
  live by_haul = @rows.sorted_by(it => -it.haul)
  live table = data_table.table(@by_haul, it => "{it.seat}", @columns, default_sort: "-haul")

  <div class="card ledger">
    <h2>
      "Where the coins went"
      if is_expedition { " on leg {shown.leg}" }
    </h2>
    <data_table.Table table={@table} label="Results">
      view cell(row, field) {
        if field == "traveler" {
          <TravelerCell
            companion={shown.party[row.seat]}
            has_crown={not is_expedition and is_winning(row.haul, @hauls)}
          />
        } else {
          "{@table.cell_text(row, field)}"
        }
      }
    </data_table.Table>
  </div>
}

// By seat.
pub fn rows_of(frames: [Frame]) -> List<Row> {
  (loots, hauls) = (packs(frames[0]), packs(frames[frames.size - 1]))
  List.filled_by(hauls.size, seat => Row {
    seat,
    loot: loots[seat],
    planted: frames.count(it => it.happening is :planted(giver, _) and giver == seat),
    received: frames.count(it => it.happening is :planted(_, receiver) and receiver == seat),
    eaten: frames.sum(frame => eaten_in(frame, seat)),
    haul: hauls[seat],
  })
}

fn packs(frame: Frame) -> List<Int> {
  frame.pieces.map(piece => piece.coins else panic("every pack is open"))
}

fn eaten_in(frame: Frame, seat: Int) -> Int {
  if frame.happening is :bit(victim, some(coins)) and victim == seat { coins } else { 0 }
}
