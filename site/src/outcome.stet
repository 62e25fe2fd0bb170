// Who won a race or an expedition that's over.
import ../../share/rulebook { Terms, is_winning }
import ../../src/games { Companion, GameView }
import ../../src/sight { Sight }
import ./direction { Listed }
import ./figures { ChestIcon, TravelerIcon }
import ./ledger { rows_of }
import ./narration
import ./rematch_button { RematchButton }

pub view Outcome(game: GameView, sight: Sight) {
  live scores = scores_of(game, sight)
  live winners = List
    .filled_by(game.party.size, seat => seat)
    .filter(seat => is_winning(@scores[seat], @scores))
    .map(seat => copy game.party[seat])

  <div class="card outcome" role="status">
    <div class="podium">
      if @winners.is_empty() { <ChestIcon/> }
      for winner in @winners { <TravelerIcon cloak={winner.cloak}/> }
    </div>
    <h2><Listed text={headline(@winners)}/></h2>
    <p>
      {winnings(@winners.size, @scores, game.terms)}
      if not game.terms.is_expedition() {
        " The chest ate {narration.coins(rows_of(sight.frames).sum(it => it.eaten))}."
      }
    </p>
    <RematchButton game={game}/>
  </div>
}

// The coins that each seat brought home in all.
fn scores_of(game: GameView, sight: Sight) -> List<Int> {
  if game.expedition is some(expedition) { return expedition.standings.map(it => it.total) }
  rows_of(sight.frames).map(it => it.haul)
}

fn headline(winners: [Companion]) -> Text {
  match winners {
    [] => "The chest wins!"
    [winner] => if winner.is_me { "You win!" } else { "{winner.name} wins!" }
    else => "{narration.listed(winners.map(it => copy it.name), "and")} share the win!"
  }
}

fn winnings(winners: Int, scores: [Int], terms: Terms) -> Text {
  best = narration.coins(scores.max() else panic("a race has travelers"))
  in_legs: Text = if terms.legs is some(legs) { " in {legs} legs" } else { "" }
  match winners {
    0 => "Not one coin got home{in_legs}."
    1 => "That's {best} safely home{in_legs}."
    else => "That's {best} each{in_legs}."
  }
}
