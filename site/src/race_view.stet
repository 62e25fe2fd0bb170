// A race that has started.
import ../../src/games { GameView }
import ../../src/sight { Sight }
import ./board { Board }
import ./journal { Entry, Journal, Travelers }

const frame_time = 900ms

// A screen that's further behind than this, as after a break, skips ahead.
const max_frames_behind = 4

pub view RaceView(game: GameView, sight: Sight) {
  // One reply can bring several frames, such as a move and then the chest's. They're shown in turn.
  var shown = sight.frames.size - 1
  live last = sight.frames.size - 1
  live frame = sight.frames[@shown]
  live round = if @shown == @last { sight.round } else { @frame.round }
  live turn = if @shown == @last { sight.turn } else { none }

  task play {
    run while @shown < @last

    loop {
      @shown = max(@shown + 1, @last - max_frames_behind)
      await sleep(frame_time)
    }
  }

  <div class="with-aside">
    <div class="stack">
      <div class="card stage">
        <Board frame={@frame} home={sight.home} party={game.party} turn={@turn}/>
        <div class="caption" role="status"><Entry frame={@frame} party={game.party} home={sight.home}/></div>
      </div>
      <Journal frames={sight.frames[..@shown + 1]} party={game.party} home={sight.home}/>
    </div>
    <div class="stack">
      <Travelers frame={@frame} party={game.party} home={sight.home} round={@round} turn={@turn}/>
    </div>
  </div>
}
