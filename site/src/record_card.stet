// A player's totals, and the races that they've finished.
import extra/data_table { Query }
import widgets/relative_time { RelativeTime }
import ../../src/home { Record }
import ./direction { Listed }
import ./narration

const page_size = 10

pub view RecordCard(record: Record) {
  var query = Query { page_size }
  live columns = [
    data_table.column("host", "Race"),
    data_table.column("finished_at", "Finished"),
    data_table.column("winners", "Won by", cell_class: "wrap"),
    data_table.column("haul", "Your coins"),
  ]
  live table =
    data_table.table(record.latest, race => race.code, @columns, @query, on.query: @query = value)

  <div class="card stack record">
    <h2>"Your record"</h2>
    <dl class="stats">
      <div><dt>"Races"</dt><dd>"{record.races}"</dd></div>
      <div><dt>"Wins"</dt><dd>"{record.wins}"</dd></div>
      <div><dt>"Coins brought home"</dt><dd>{record.coins.with_commas()}</dd></div>
    </dl>
    <data_table.Table table={@table} label="Your latest races">
      view cell(race, field) {
        match field {
          "host" => <a class="row-link" href="/races/{race.code}">
            {narration.title(race.host, race.terms)}
          </a>
          "finished_at" => <RelativeTime at={race.finished_at} is_past={true}/>
          "winners" => <span class.success={race.has_won}><Listed text={race.winners}/></span>
          else => "{@table.cell_text(race, field)}"
        }
      }
    </data_table.Table>
    if record.latest.size > page_size { <data_table.Footer table={@table}/> }
  </div>
}
