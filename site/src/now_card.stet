// What's happening now, whichever leg is on the board: a camp, the verdict or a turn.
import ../../src/games { GameView }
import ./camp { CampCard, ComingOrder }
import ./outcome { Outcome }
import ./turn_card { TurnCard }

// While the board is behind the race, `catching_up_at` is the frame that it has reached. The card
// doesn't give away what comes next, unless the player's clock is running, at camp or on their
// turn.
pub view NowCard(game: GameView, catching_up_at: Int?) {
  :road(sight) = game.scene else return
  waits_at = if sight.turn == sight.seat { none } else { catching_up_at }

  if game.expedition is some(expedition) and expedition.camp is some(camp) {
    <CampCard
      game={game}
      camp={camp}
      leg={expedition.leg}
      hoard={expedition.standings[sight.seat].hoard}
    />
    <ComingOrder party={game.party} camp={camp} leg={expedition.leg}/>
  } else if sight.turn is none and waits_at is none {
    <div class="verdict"><Outcome game={game} sight={sight}/></div>
  } else {
    <TurnCard
      game={game}
      sight={sight}
      mine={sight.frames[waits_at else (sight.frames.size - 1)].pieces[sight.seat]}
      turn={if waits_at is none { sight.turn } else { none }}
    />
  }
}
