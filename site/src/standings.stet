// The card headed "Standings", with each traveler's hoard, hauls and total on an expedition.
import fields
import extra/data_table
import ../../src/games { Companion, Expedition, Standing }
import ./traveler_cell { TravelerCell }

// The hauls share a column, so that six legs fit on a phone.
data Row { seat: Int, hoard: Int, hauls: Text, total: Int }

Row is fields.Fields

pub view Standings(expedition: Expedition, party: List<Companion>) {
  live finished_legs = expedition.standings[0].hauls.size
  live rows = List.filled_by(party.size, seat => {
    Standing { hoard, hauls, total } = expedition.standings[seat]
    Row { seat, hoard, hauls: hauls.map(haul => "{haul}").join(" + "), total }
  })

  live columns = [
    data_table.column("traveler", "Traveler", cell_class: "wrap", has_data: false),
    data_table.column("hoard", "Hoard"),
    data_table.column(
      "hauls",
      "Hauls",
      sortable: false,
      hidden: @finished_legs == 0,
      numeric: true,
      cell_class: "wrap",
    ),
    data_table.column("total", "Total"),
  ]
  live table = data_table.table(@rows, it => "{it.seat}", @columns, default_sort: "-total")

  <div class="card standings">
    <h2>
      if @finished_legs == 0 { "Standings" } else { "Standings after leg {@finished_legs}" }
    </h2>
    <data_table.Table table={@table} label="Standings" cards={false}>
      view cell(row, field) {
        if field == "traveler" {
          <TravelerCell companion={party[row.seat]}/>
        } else {
          "{@table.cell_text(row, field)}"
        }
      }
    </data_table.Table>
    <small class="muted">
      "The hauls are leg by leg. These amounts change only when a leg ends."
    </small>
  </div>
}
