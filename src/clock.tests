// The clock that counts down a turn or a camp.
import test_tabs { BrowserTab, css }
import server/scenarios { move_clock, wait }
import ../site/src/server_clock { DeviceClock }
import ./main { play }
import ./party { Party, gather, set_off }

with scenarios, test_tabs, DeviceClock = WrongClock {}

shared type WrongClock { error: Duration = 0s }

fn WrongClock.set_error(edit self, error: Duration) { @error = error }

WrongClock is DeviceClock {
  fn now(self) -> Moment { Clock.now() + @error }
}

fn make_replies_late(tab: BrowserTab, lateness: Duration) {
  tab.set_network(:late_reply(lateness), only: "games/clock")
}

fn expect_ten_seconds_shown(tab: BrowserTab, due: Moment) {
  wait(due - Clock.now() - 10s)
  expect tab.texts(css("[role=timer]")) is ["0:09" | "0:10" | "0:11"]
}

fn turn_due(party: Party) -> Moment { party.view().turn_due else never }

test "after late replies as a race starts, the clock is right on each later turn" {
  lateness = each(2s, 4s, 8s)
  play(() => {
    party = gather([6, 6, 6], 13, :brisk)
    ann = party.tab_for("Ann")
    make_replies_late(ann, lateness)
    party.start()
    wait(3s)
    ann.set_network(:ok)
    party.play([:walk, :walk, :walk])
    for _ in 0..6 {
      expect_ten_seconds_shown(ann, turn_due(party))
      party.walk(1)
    }
  })
}

test "after late replies as a camp starts, its clock is right" {
  lateness = each(2s, 4s, 8s)
  play(() => {
    party = set_off([6, 6, 6], pace: :brisk, legs: 2)
    ann = party.tab_for("Ann")
    make_replies_late(ann, lateness)
    party.walk_home()
    wait(3s)
    ann.set_network(:ok)
    expect_ten_seconds_shown(ann, party.camp().due)
  })
}

test "a turn's clock is right once a device that was five minutes out is put right" {
  error = each(5m, -5m)
  play(() => {
    DeviceClock.set_error(error)
    party = gather([6, 6, 6], 13, :brisk)
    ann = party.tab_for("Ann")
    party.start()
    expect_ten_seconds_shown(ann, turn_due(party))
    party.walk(1)
    wait(turn_due(party) - Clock.now() - 20s)
    DeviceClock.set_error(0s)
    for _ in 0..3 {
      expect_ten_seconds_shown(ann, turn_due(party))
      party.walk(1)
    }
  })
}

test "a camp's clock is right once a device that was five minutes out is put right" {
  error = each(5m, -5m)
  play(() => {
    DeviceClock.set_error(error)
    party = set_off([6, 6, 6], pace: :brisk, legs: 2)
    party.walk_home()
    ann = party.tab_for("Ann")
    wait(party.camp().due - Clock.now() - 20s)
    DeviceClock.set_error(0s)
    expect_ten_seconds_shown(ann, party.camp().due)
  })
}

// As on waking, the time of day jumps and the monotonic clock doesn't.
test "the time that a device spends asleep is counted, even before it's back online" {
  play(() => {
    party = set_off([6, 6, 6], 13)
    tab = party.tab_in_seat(0)
    wait(1s)
    tab.set_network(:offline)
    move_clock(100s)
    expect_ten_seconds_shown(tab, turn_due(party))
  })
}

// ## Any trouble at all

type Trouble = late_replies(Duration) | late_requests(Duration) | outage | wrong_device(Duration)

const troubles: List<Trouble> = [Trouble.outage]
  + [0.7s, 1.9s, 4s, 8s, 5m].map(by => Trouble.late_replies(by))
  + [0.7s, 1.9s, 4s, 8s].map(by => Trouble.late_requests(by))
  + [0.7s, -0.7s, 4s, -4s, 5m, -5m].map(error => Trouble.wrong_device(error))

// A late call is only the next one, so this is repeated for as long as the trouble lasts.
fn cause(trouble: Trouble, tab: BrowserTab) {
  match trouble {
    :late_replies(by) => tab.set_network(:late_reply(by), only: "/_calls/", optional: true)
    :late_requests(by) => tab.set_network(:late_request(by), only: "/_calls/", optional: true)
    :outage => tab.set_network(:offline, optional: true)
    :wrong_device(error) => DeviceClock.set_error(error)
  }
}

fn end_trouble(tab: BrowserTab) {
  tab.set_network(:ok)
  DeviceClock.set_error(0s)
}

// How much more the clock shows than there really is, or none if there's no clock.
fn excess(tab: BrowserTab, due: Moment) -> Duration? {
  shown = copy try tab.texts(css("[role=timer]")).first()
  (minutes, some(seconds)) = shown.cut(':') else panic("a clock shows minutes and seconds")
  1m * (minutes.to_int() else never) + 1s * (seconds.to_int() else never) - (due - Clock.now())
}

// This doesn't divide a second, so the clock is read at many points between its ticks.
const glance = 230ms

test "the clock never shows over a second too much, and is right ten seconds after any trouble" {
  set_time_limit(2m)
  trouble = troubles[each(0..troubles.size)]
  lengths = each([3s, 15s], [15s, 3s])
  play(() => {
    party = gather([6, 6, 6], 13)
    ann = party.tab_for("Ann")
    cause(trouble, ann)
    party.start()
    for length in lengths {
      (due, end) = (turn_due(party), Clock.now() + length)
      while Clock.now() < end + 10s {
        if Clock.now() < end { cause(trouble, ann) } else { end_trouble(ann) }
        wait(glance)
        if excess(ann, due) is some(too_much) { expect too_much <= 1s }
      }

      for _ in 0..20 {
        expect excess(ann, due) is some(too_much) and -1s <= too_much <= 1s
        wait(glance)
      }

      party.walk(1)
      wait(1s)
    }
  })
}

test "a clock that's right stays so through late replies and an outage" {
  trouble = each(Trouble.late_replies(1.9s), :late_replies(8s), :outage)
  play(() => {
    party = set_off([6, 6, 6], 13)
    tab = party.tab_in_seat(0)
    due = turn_due(party)
    for _ in 0..100 {
      wait(glance)
      expect excess(tab, due) is some(too_much) and -1s <= too_much <= 1s
      cause(trouble, tab)
    }
  })
}
