// A race that has started.
import ../../src/games { GameView, Replay }
import ../../src/sight { Frame, Sight }
import ./board { Board }
import ./camp { CampCard, ComingOrder }
import ./journal { Entry, Journal, Travelers }
import ./narration
import ./playback { ReplayControls, playback }
import ./rematch_button { RematchButton }
import ./results { ExpeditionOutcome, Ledger, Outcome }
import ./standings { standings_of }
import ./totals { Totals }
import ./turn_card { TurnCard }

// `leg` is the one that's on the board, or none for a single race. If there's a `replay`, the board
// and its story are that one's, while the turn or the camp is still the present one.
pub view RaceView(game: GameView, sight: Sight, leg: Int?, replay: Replay?, on.mid_replay: Bool) {
  live seen = replay?.sight else sight
  live party = replay?.party else game.party
  live player = playback(@seen.frames.size)
  live frame = @seen.frames[@player.shown]
  live story: List<Frame> = @seen.frames[..@player.shown + 1]
  live is_current = @player.shown == @player.last
  live round = if @is_current { @seen.round } else { @frame.round }
  live turn = if @is_current { @seen.turn } else { none }
  live is_my_turn = sight.turn == sight.seat
  live standings = if @seen.turn is none and @player.has_caught_up {
    some(standings_of(@seen.frames))
  } else {
    none
  }

  task report_replay {
    restart on @player.is_mid_replay

    on.mid_replay(@player.is_mid_replay)
  }

  if @is_my_turn and not game.turn_plays_itself {
    <title>"Your turn! · {narration.title(game.host, game.terms)}"</title>
  }
  <div class="stack main">
    <div class="card stage">
      <Board frame={@frame} home={sight.home} party={@party} turn={@turn}/>
      <div class="caption" role="status">
        <Entry frame={@frame} party={@party} home={sight.home}/>
      </div>
      if @standings is not none { <ReplayControls player={@player}/> }
    </div>
    if game.expedition is some(expedition) {
      <div class="accounts"><Totals expedition={expedition} party={game.party}/></div>
    }
    if @standings is some(standings) {
      <div class="accounts"><Ledger standings={standings} party={@party} leg={leg}/></div>
    }
  </div>
  <div class="stack side">
    // The camp's clock doesn't wait for the board to catch up.
    if game.expedition is some(expedition) and expedition.camp is some(camp) {
      <CampCard
        game={game}
        camp={camp}
        leg={expedition.leg}
        hoard={expedition.accounts[sight.seat].hoard}
      />
      <ComingOrder party={game.party} camp={camp} leg={expedition.leg}/>
    } else if sight.turn is none and @standings is some(standings) {
      <div class="verdict">
        if game.expedition is some(expedition) {
          <ExpeditionOutcome expedition={expedition} party={game.party}>
            <RematchButton game={game}/>
          </ExpeditionOutcome>
        } else {
          <Outcome standings={standings} party={game.party}><RematchButton game={game}/></Outcome>
        }
      </div>
    } else {
      // A player's clock doesn't wait for the board to catch up, so nor does their turn.
      is_ahead = @is_my_turn or replay is not none
      known = if is_ahead { sight.frames.size - 1 } else { @player.shown }
      <TurnCard
        game={game}
        sight={sight}
        mine={sight.frames[known].pieces[sight.seat]}
        turn={if is_ahead { sight.turn } else { @turn }}
      />
    }
    <Travelers frames={@story} party={@party} home={sight.home} round={@round} turn={@turn}/>
  </div>
  <div class="story"><Journal frames={@story} party={@party} home={sight.home}/></div>
}
