// Which of a race's frames is on the screen. One reply can bring several, such as a move and then
// the chest's, and they're shown in turn. Once the race is over, a player can go through them again
// with the controls, which is a replay.
import icons { Icon }

const frame_time = 1s

// A screen that's further behind the race than this, as after a break, skips ahead.
const max_frames_behind = 4

pub helper playback(frame_count: Int) {
  pub var shown = frame_count - 1
  var is_paused = false
  var is_replay = false

  pub live last = frame_count - 1
  pub live is_playing = not @is_paused and @shown < @last
  pub live is_mid_replay = @is_replay and @shown < @last
  pub live has_caught_up = @is_replay or @shown == @last

  task catch_up {
    restart on @last

    while not @is_replay and @shown < @last {
      @shown = max(@shown + 1, @last - max_frames_behind)
      await sleep(frame_time)
    }
  }

  task replay {
    run while @is_replay and @is_playing

    loop {
      await sleep(frame_time)
      @shown += 1
    }
  }

  pub fn seek(frame: Int) {
    @shown = frame.clamp(0, @last)
    @is_replay = true
    @is_paused = true
  }

  pub fn resume() {
    if @shown == @last { seek(0) }
    @is_paused = false
  }
}

pub view ReplayControls(player: playback) {
  <div class="row replay">
    <button on.click={if player.is_playing { player.seek(player.shown) } else { player.resume() }}>
      if player.is_playing {
        <Icon name={icons.pause}/> "Pause"
      } else {
        <Icon name={icons.play}/> "Replay"
      }
    </button>
    <button class="ghost icon" aria-label="Step back" on.click={player.seek(player.shown - 1)}>
      <Icon name={icons.chevron_left}/>
    </button>
    <input
      type="range"
      aria-label="Moment in the race"
      min="0"
      max={player.last}
      value={player.shown}
      on.input={player.seek(value)}
    />
    <button class="ghost icon" aria-label="Step forward" on.click={player.seek(player.shown + 1)}>
      <Icon name={icons.chevron_right}/>
    </button>
  </div>
}
