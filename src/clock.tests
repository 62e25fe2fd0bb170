// The clock that counts down a turn or a camp.
import test_tabs { BrowserTab, css }
import server/scenarios { TestClient, wait }
import ./expeditions { gathered }
import ./lobby { view_of }
import ./main { play }
import ./turns { gather, started }

with scenarios, test_tabs

fn make_replies_late(tab: BrowserTab, lateness: Duration) {
  tab.set_network(:late_reply(lateness), only: "games/clock")
}

fn expect_ten_seconds_shown(tab: BrowserTab, due: Moment) {
  wait(due - Clock.now() - 10s)
  expect tab.texts(css("[role=timer]")) is ["0:09" | "0:10" | "0:11"]
}

fn turn_due(player: TestClient, code: Str) -> Moment { view_of(player, code).turn_due else never }

test "after late replies as a race starts, the clock is right on each later turn" {
  lateness = each(2s, 4s, 8s)
  play(() => {
    (code, players) = gather([6, 6, 6], 13, :brisk)
    ann = players[0].open_tab("/races/{code}")
    make_replies_late(ann, lateness)
    party = started(code, players)
    wait(3s)
    ann.set_network(:ok)
    party.play([:walk, :walk, :walk])
    for _ in 0..6 {
      expect_ten_seconds_shown(ann, turn_due(players[0], code))
      party.play([:walk])
    }
  })
}

test "after late replies as a camp starts, its clock is right" {
  lateness = each(2s, 4s, 8s)
  play(() => {
    trip = gathered(2, [6, 6, 6])
    trip.start()
    ann = trip.players[0].open_tab("/races/{trip.code}")
    make_replies_late(ann, lateness)
    trip.walk_home()
    wait(3s)
    ann.set_network(:ok)
    expect_ten_seconds_shown(ann, trip.camp().due)
  })
}
