// A race that has started.
import tab
import ../../src/games { GameView }
import ../../src/sight { Sight }
import ./board { Board }
import ./journal { Entry, Journal, Travelers }
import ./turn_card { TurnCard }

const frame_time = 900ms

// A screen that's further behind than this, as after a break, skips ahead.
const max_frames_behind = 4

pub view RaceView(game: GameView, sight: Sight) {
  // One reply can bring several frames, such as a move and then the chest's. They're shown in turn.
  var shown = sight.frames.size - 1
  live last = sight.frames.size - 1
  live frame = sight.frames[@shown]
  live round = if @shown == @last { sight.round } else { @frame.round }
  live turn = if @shown == @last { sight.turn } else { none }

  // A hidden tab isn't sent changes, but its title should still say when it's the player's turn.
  task watch_while_hidden {
    run while sight.turn is not none and not tab.visible

    loop {
      await sleep(5s)
      Server.refresh()
    }
  }

  task play {
    run while @shown < @last

    loop {
      @shown = max(@shown + 1, @last - max_frames_behind)
      await sleep(frame_time)
    }
  }

  if sight.turn == sight.seat { <title>"Your turn! · {game.host}'s race"</title> }
  <div class="with-aside">
    <div class="stack">
      <div class="card stage">
        <Board frame={@frame} home={sight.home} party={game.party} turn={@turn}/>
        <div class="caption" role="status">
          <Entry frame={@frame} party={game.party} home={sight.home}/>
        </div>
      </div>
      <div class="story">
        <Journal frames={sight.frames[..@shown + 1]} party={game.party} home={sight.home}/>
      </div>
    </div>
    <div class="stack">
      <TurnCard game={game} sight={sight} mine={@frame.pieces[sight.seat]} turn={@turn}/>
      <Travelers frame={@frame} party={game.party} home={sight.home} round={@round} turn={@turn}/>
    </div>
  </div>
}
