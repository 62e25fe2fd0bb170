// A row of coins, from which a player picks their loot.
import ../../share/rulebook { Loot, max_loot, min_loot }
import ../../src/games { GameView }
import ../../src/lobby
import ./legs { present_leg }
import ./narration

pub view LootPicker(game: GameView, packed: Loot?) {
  live travelers = max(game.party.size, game.terms.fewest_travelers())
  live head_start = -rulebook.lair(game.terms.road_length, @travelers)

  <div class="card stack">
    <h2>"How much loot do you dare to carry?"</h2>
    <p class="muted odds">
      "With {@travelers} travelers, the chest starts {@head_start.with_noun("space", "spaces")} behind. If you all just walk, it catches "
      if @travelers < 4 { "the richest." } else { "the {@travelers / 2} richest." }
    </p>
    if game.expedition is not none {
      <p class="muted">"It comes out of your hoard, which has to last you every leg."</p>
    }
    <Coins game={game} packed={packed}/>
    <p role="status">
      if packed is some(loot) {
        <strong>"You've packed {loot} coins."</strong>
        " Nobody else can see that, and you can change it until the {narration.kind(game.terms)} starts."
      } else {
        "Pick a number. Nobody else will see it."
      }
    </p>
  </div>
}

// Only the amounts that the player may pack are offered.
pub view Coins(game: GameView, packed: Loot?, is_compact: Bool = false) {
  live chosen = Server.lobby.pack.pending_for(game.code)?.loot else packed

  <div class="coins" class.compact={is_compact} role="group" aria-label="Your loot">
    for loot in min_loot..=(game.expedition?.most_loot else max_loot) {
      <button
        class="plain"
        class.taken={loot <= (@chosen else 0)}
        aria-pressed={@chosen == loot}
        aria-label="Take {loot} coins"
        on.click={Server.lobby.pack(game.code, loot, present_leg(game))}
      >
        "{loot}"
      </button>
    }
  </div>
}
