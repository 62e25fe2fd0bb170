// The server's time, which deadlines go by. The device's may be minutes out, and a reply may have
// been held up on its way, so this errs toward a later time, which leaves a player less.
import runs { race }
import tab
import ../../src/games

const time_between_asks = 4s

// A call that's stuck would otherwise keep the next from finding that the connection is back.
const longest_wait = 9s

// The device's time of day, which a test can set wrong.
pub port DeviceClock {
  now() -> Moment
}

pub data SystemClock {}

pub SystemClock is DeviceClock {
  fn now(self) -> Moment { Clock.now() }
}

data Stopwatch { monotonic: MonotonicTime, time_of_day: Moment }

fn Stopwatch.start() -> Stopwatch {
  Stopwatch { monotonic: Clock.monotonic(), time_of_day: DeviceClock.now() }
}

// The monotonic clock may stop while the device sleeps, and the time of day may be set back.
fn Stopwatch.elapsed(self) -> Duration {
  max(Clock.monotonic() - @monotonic, DeviceClock.now() - @time_of_day)
}

pub type Estimate { server_time: Moment, since: Stopwatch }

pub fn Estimate.now(self) -> Moment { @server_time + @since.elapsed() }

// It's kept between turns, so that each one's clock shows at once.
var latest: Estimate? = none

// Keeps asking, for as long as it's in use and the tab is showing.
pub helper server_clock() {
  pub live estimate = @latest

  task keep_asking {
    run while tab.visible

    loop {
      began = Clock.monotonic()
      await race(() => await ask(), () => await sleep(longest_wait))
      await sleep(time_between_asks - (Clock.monotonic() - began))
    }
  }
}

fn ask() {
  round_trip = Stopwatch.start()
  told = await Server.games.clock() catch _ { return }
  server_time = corrected(@latest.map(it => it.now()), told, round_trip.elapsed())
  @latest = Estimate { server_time, since: Stopwatch.start() }
}

// The server read `told` at some point in the round trip, so by now it's at most that much later.
// A guess that fits is kept, so that one slow reply doesn't spoil a good one.
fn corrected(guess: Moment?, told: Moment, round_trip: Duration) -> Moment {
  // It's never early unless the guess was, and never later than the round trip explains.
  claim every truth: Moment {
    if told <= truth <= told + round_trip {
      result <= truth + round_trip and (result >= truth or (guess else truth) < truth)
    }
  }

  if guess is some(time) and told <= time <= told + round_trip { time } else { told + round_trip }
}
