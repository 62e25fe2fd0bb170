// The time that's left for a turn.
import icons { Icon }
import ../../src/games

// The device's time of day, which a test can set wrong.
pub port DeviceClock { now() -> Moment }

pub data SystemClock {}

pub SystemClock is DeviceClock {
  fn now(self) -> Moment { Clock.now() }
}

pub view Countdown(due: Moment) {
  var now: Moment? = none

  // This goes by the server's clock, since the device's may be minutes out.
  task tick {
    server_now = await Server.games.clock() catch _ { DeviceClock.now() }
    drift = server_now - DeviceClock.now()
    loop {
      @now = DeviceClock.now() + drift
      await sleep(1s)
    }
  }

  if @now is some(now) {
    <span class="badge end" class.danger={due - now <= 10s} role="timer">
      <Icon name={icons.hourglass}/>
      {time_left(due - now)}
    </span>
  }
}

fn time_left(left: Duration) -> Text {
  seconds = max(0, left.ms() / 1000)
  if seconds >= 3600 { return "{seconds / 3600} h {seconds % 3600 / 60} min" }
  "{seconds / 60}:{(seconds % 60).zero_pad(2)}"
}

expect time_left(65s) == "1:05" and time_left(0s - 2s) == "0:00"
expect time_left(24h - 1s) == "23 h 59 min"
