// Who won, and where everyone's coins went.
import icons { Icon }
import extra/data_table
import ../../src/games { Companion }
import ./figures { ChestIcon, TravelerIcon }
import ./narration
import ./standings { Standing }

pub view Outcome(standings: List<Standing>, party: List<Companion>, children: view()) {
  live winners = standings.filter(it => it.has_won).map(it => copy party[it.seat])
  live eaten = narration.coins(standings.sum(it => it.eaten))

  <div class="card outcome" role="status">
    <div class="podium">
      if @winners.is_empty() { <ChestIcon/> }
      for winner in @winners { <TravelerIcon cloak={winner.cloak}/> }
    </div>
    <h2>{headline(@winners)}</h2>
    <p>
      haul = narration.coins(standings[0].haul)
      match @winners.size {
        0 => "Not one coin got home."
        1 => "That's {haul} safely home."
        else => "That's {haul} each."
      }
      " The chest ate {@eaten}."
    </p>
    children()
  </div>
}

fn headline(winners: [Companion]) -> Text {
  match winners {
    [] => "The chest wins!"
    [winner] => if winner.is_me { "You win!" } else { "{winner.name} wins!" }
    else => "{narration.listed(winners.map(it => copy it.name), "and")} share the win!"
  }
}

pub view Ledger(standings: List<Standing>, party: List<Companion>) {
  live columns = [
    data_table.column("traveler", "Traveler", has_data: false),
    data_table.column("loot", "Packed"),
    data_table.column("planted", "Planted"),
    data_table.column("received", "Received"),
    data_table.column("eaten", "Eaten"),
    data_table.column("haul", "Brought home"),
  ]
  live table = data_table.table(standings, it => "{it.seat}", @columns, default_sort: "-haul")

  <div class="card ledger">
    <h2>"Where the coins went"</h2>
    <data_table.Table table={@table} label="Results">
      view cell(standing, field) {
        if field == "traveler" {
          <span class="who">
            <TravelerIcon cloak={party[standing.seat].cloak}/>
            {narration.label(party[standing.seat])}
            if standing.has_won { <Icon name={icons.crown}/> }
          </span>
        } else {
          "{@table.cell_text(standing, field)}"
        }
      }
    </data_table.Table>
  </div>
}
