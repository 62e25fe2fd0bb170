// A race that has started.
import ../../src/games { GameView, LegView }
import ../../src/sight { Frame }
import ./board { Board }
import ./journal { Entry, Journal, Travelers }
import ./ledger { Ledger }
import ./legs { leg_picker }
import ./now_card { NowCard }
import ./playback { ReplayControls, playback }
import ./standings { Standings }

// The board, its story and its ledger are of the leg that's `shown`. The rest is from `game`.
pub view RaceView(game: GameView, shown: LegView, picker: leg_picker) {
  live player = playback(shown.sight.frames.size)
  live frame = shown.sight.frames[@player.shown]
  live story: List<Frame> = shown.sight.frames[..@player.shown + 1]
  live is_current = @player.shown == @player.last
  live round = if @is_current { shown.sight.round } else { @frame.round }
  live turn = if @is_current { shown.sight.turn } else { none }
  live has_ended = shown.sight.turn is none and @player.has_caught_up

  task hold_during_replay {
    restart on @player.is_mid_replay

    picker.hold_while(@player.is_mid_replay)
  }

  (party, home) = (shown.party, shown.sight.home)

  <div class="stack main">
    <div class="card stage">
      <Board frame={@frame} home={home} party={party} turn={@turn}/>
      <div class="caption" role="status"><Entry frame={@frame} party={party} home={home}/></div>
      if @has_ended { <ReplayControls player={@player}/> }
    </div>
    if game.expedition is some(expedition) {
      <div class="results"><Standings expedition={expedition} party={game.party}/></div>
    }
    if @has_ended {
      <div class="results"><Ledger shown={shown} is_expedition={game.terms.is_expedition()}/></div>
    }
  </div>
  <div class="stack side">
    <NowCard game={game} catching_up_at={if @player.has_caught_up { none } else { @player.shown }}/>
    <Travelers frames={@story} party={party} home={home} round={@round} turn={@turn}/>
  </div>
  <div class="story"><Journal frames={@story} party={party} home={home}/></div>
}
