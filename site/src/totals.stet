// An expedition's standings: each traveler's hoard, hauls and total.
import fields
import extra/data_table
import ../../src/games { Companion, Expedition }
import ./figures { TravelerIcon }
import ./narration

data Row { seat: Int, hoard: Int, total: Int }

Row is fields.Fields

pub view Totals(expedition: Expedition, party: List<Companion>) {
  live accounts = expedition.accounts
  live rows = List.filled_by(@accounts.size, seat => {
    Row { seat, hoard: @accounts[seat].hoard, total: @accounts[seat].total }
  })

  live finished_legs = @accounts[0].hauls.size
  live columns = columns_for(@finished_legs)
  live table = data_table.table(@rows, it => "{it.seat}", @columns, default_sort: "-total")

  <div class="card totals">
    <h2>
      if @finished_legs == 0 { "Standings" } else { "Standings after leg {@finished_legs}" }
    </h2>
    <data_table.Table table={@table} label="Standings">
      view cell(row, field) {
        if field == "traveler" {
          <span class="who">
            <TravelerIcon cloak={party[row.seat].cloak}/>
            {narration.label(party[row.seat])}
          </span>
        } else if field.to_int() is some(leg) {
          "{@accounts[row.seat].hauls[leg - 1]}"
        } else {
          "{@table.cell_text(row, field)}"
        }
      }
    </data_table.Table>
    <small class="muted">"Hoards and totals change only when a leg ends."</small>
  </div>
}

// A leg's column is named by its number.
fn columns_for(finished_legs: Int) -> List<data_table.Column> {
  var columns: List<data_table.Column> = [
    data_table.column("traveler", "Traveler", has_data: false),
    data_table.column("hoard", "Hoard"),
  ]
  for leg in 1..=finished_legs {
    columns.push(data_table.column("{leg}", "Leg {leg}", numeric: true, has_data: false))
  }

  columns + [data_table.column("total", "Total")]
}
