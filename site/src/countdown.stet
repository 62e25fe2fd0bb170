// The time that's left for a turn or a camp.
import icons { Icon }
import ./server_clock { server_clock }

// The estimate and the rounding both err toward less time, and together could be over a second out.
const leeway = 250ms

pub view Countdown(due: Moment) {
  live clock = server_clock()
  var left: Duration? = none

  task tick {
    restart on due, @clock.estimate

    estimate = @clock.estimate else return
    loop {
      time = due - estimate.now() + leeway
      @left = time
      await sleep(Duration.from_ms(time.ms().floor_mod(1000) + 1))  // until the next second
    }
  }

  if @left is some(left) {
    <span class="badge end" class.danger={left <= 10s} role="timer">
      <Icon name={icons.hourglass}/>
      {time_left(left)}
    </span>
  }
}

fn time_left(left: Duration) -> Text {
  seconds = max(0, left.ms() / 1000)
  if seconds >= 3600 { return "{seconds / 3600} h {seconds % 3600 / 60} min" }
  "{seconds / 60}:{(seconds % 60).zero_pad(2)}"
}

expect time_left(65s) == "1:05" and time_left(0s - 2s) == "0:00"
expect time_left(24h - 1s) == "23 h 59 min"
