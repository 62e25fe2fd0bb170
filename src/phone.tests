// What a player can see on a phone. These measure the page, so they run in Chromium.
import test_tabs { BoundingBox, BrowserTab, css }
import server/scenarios { TestClient, wait }
import ./main { play }
import ./turns { set_off }

with scenarios, test_tabs

fn on_phone(player: TestClient, code: Str) -> BrowserTab {
  tab = player.open_tab("/races/{code}")
  tab.resize(390, 800)
  wait(1s)
  tab
}

fn is_in_sight(box: BoundingBox) -> Bool {
  box.x >= 0.0 and box.x + box.width <= 390.0 and box.y >= 0.0 and box.y + box.height <= 800.0
}

fn expect_turn_in_sight(tab: BrowserTab, buttons: Int) {
  boxes = tab.bounding_boxes(css(".turn h2, [role=timer], .my-pack, .turn button"))
  expect boxes.size == 3 + buttons and boxes.all(is_in_sight)
}

test "on the longest road, the first of six sees their whole turn without scrolling" {
  set_time_limit(2m)
  play(() => {
    party = set_off([6, 6, 6, 6, 6, 6], 25)
    tab = on_phone(party.players[0], party.code)
    expect tab.is_visible("Your turn")
    expect_turn_in_sight(tab, 6)
    expect is_in_sight(tab.bounding_box(css(".turn small", showing: "a space behind")))
  })
}
