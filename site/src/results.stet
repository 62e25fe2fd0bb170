// Who won, and where everyone's coins went.
import icons { Icon }
import extra/data_table
import ../../share/rulebook { is_winning }
import ../../src/games { Companion, Expedition }
import ./direction { Listed }
import ./figures { ChestIcon, TravelerIcon }
import ./narration
import ./standings { Standing }

pub view Outcome(standings: List<Standing>, party: List<Companion>, children: view()) {
  live winners = standings.filter(it => it.has_won).map(it => copy party[it.seat])
  live eaten = narration.coins(standings.sum(it => it.eaten))

  <Podium winners={@winners}>
    <p>
      haul = narration.coins(standings[0].haul)
      match @winners.size {
        0 => "Not one coin got home."
        1 => "That's {haul} safely home."
        else => "That's {haul} each."
      }
      " The chest ate {@eaten}."
    </p>
    children()
  </Podium>
}

pub view ExpeditionOutcome(expedition: Expedition, party: List<Companion>, children: view()) {
  live totals = expedition.accounts.map(it => it.total)
  live winners = List
    .filled_by(party.size, seat => seat)
    .filter(seat => is_winning(@totals[seat], @totals))
    .map(seat => copy party[seat])

  <Podium winners={@winners}>
    <p>
      best = narration.coins(@totals.max() else panic("an expedition has travelers"))
      match @winners.size {
        0 => "Not one coin got home in {expedition.leg} legs."
        1 => "That's {best} safely home in {expedition.leg} legs."
        else => "That's {best} each in {expedition.leg} legs."
      }
    </p>
    children()
  </Podium>
}

view Podium(winners: List<Companion>, children: view()) {
  <div class="card outcome" role="status">
    <div class="podium">
      if winners.is_empty() { <ChestIcon/> }
      for winner in winners { <TravelerIcon cloak={winner.cloak}/> }
    </div>
    <h2><Listed text={headline(winners)}/></h2>
    children()
  </div>
}

fn headline(winners: [Companion]) -> Text {
  match winners {
    [] => "The chest wins!"
    [winner] => if winner.is_me { "You win!" } else { "{winner.name} wins!" }
    else => "{narration.listed(winners.map(it => copy it.name), "and")} share the win!"
  }
}

// `leg` is none for a single race. A leg has no winner of its own.
pub view Ledger(standings: List<Standing>, party: List<Companion>, leg: Int?) {
  live columns = [
    data_table.column("traveler", "Traveler", has_data: false),
    data_table.column("loot", "Packed"),
    data_table.column("planted", "Planted"),
    data_table.column("received", "Received"),
    data_table.column("eaten", "Eaten"),
    data_table.column("haul", "Brought home"),
  ]
  live table = data_table.table(standings, it => "{it.seat}", @columns, default_sort: "-haul")

  <div class="card ledger">
    <h2>
      "Where the coins went"
      if leg is some(number) { " on leg {number}" }
    </h2>
    <data_table.Table table={@table} label="Results">
      view cell(standing, field) {
        if field == "traveler" {
          <span class="who">
            <TravelerIcon cloak={party[standing.seat].cloak}/>
            {narration.label(party[standing.seat])}
            if standing.has_won and leg is none { <Icon name={icons.crown}/> }
          </span>
        } else {
          "{@table.cell_text(standing, field)}"
        }
      }
    </data_table.Table>
  </div>
}
