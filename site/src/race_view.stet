// A race that has started.
import ../../src/games { GameView }
import ../../src/sight { Sight }
import ./board { Board }

const frame_time = 900ms

// A screen that's further behind than this, as after a break, skips ahead.
const max_frames_behind = 4

pub view RaceView(game: GameView, sight: Sight) {
  // One reply can bring several frames, such as a move and then the chest's. They're shown in turn.
  var shown = sight.frames.size - 1
  live last = sight.frames.size - 1
  live frame = sight.frames[@shown]
  live turn = if @shown == @last { sight.turn } else { none }

  task play {
    run while @shown < @last

    loop {
      @shown = max(@shown + 1, @last - max_frames_behind)
      await sleep(frame_time)
    }
  }

  <div class="with-aside">
    <div class="card stage">
      <Board frame={@frame} home={sight.home} party={game.party} turn={@turn}/>
    </div>
  </div>
}
