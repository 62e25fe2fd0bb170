// What a player can see on a phone. These measure the page, so they run in Chromium.
import test_tabs { BoundingBox, BrowserTab, css }
import server/scenarios { TestClient, move_clock, wait }
import ../share/rulebook { Loot, Move, RoadLength }
import ./main { play }
import ./party { Party, gather, people_named, set_off }

with scenarios, test_tabs

// The player's page, and its window.
fn on_phone(player: TestClient, code: Str) -> (BrowserTab, BoundingBox) {
  tab = player.open_tab("/races/{code}")
  window = resized(tab, 390, 800)
  tab.set_reduced_motion(true)
  wait(1s)
  (tab, window)
}

// Scrolls to the top, and gives the part of the window that the page's header leaves.
fn resized(tab: BrowserTab, width: Int, height: Int) -> BoundingBox {
  tab.resize(width, height)
  tab.scroll_by(css(".shell > header"), 0.0, -9000.0)
  top = tab.bounding_box(css(".shell > header")).height
  BoundingBox { x: 0.0, y: top, width: F64(width), height: F64(height) - top }
}

fn is_within(box: BoundingBox, window: BoundingBox) -> Bool {
  box.x >= window.x
    and box.x + box.width <= window.x + window.width
    and box.y >= window.y
    and box.y + box.height <= window.y + window.height
}

fn is_clear_of_turn(tab: BrowserTab, box: BoundingBox, window: BoundingBox) -> Bool {
  is_within(box, window) and not box.overlaps(tab.bounding_box(css(".turn")))
}

fn expect_turn_in_sight(tab: BrowserTab, window: BoundingBox, buttons: Int = 6) {
  boxes = tab.bounding_boxes(css(".turn h2, [role=timer], .my-pack, .turn button"))
  expect boxes.size == 3 + buttons and boxes.all(box => is_within(box, window))
  expect not tab.bounding_box(css(".turn")).overlaps(tab.bounding_box(css(".shell > header")))
}

test "on the longest road, the first of six sees their whole turn without scrolling" {
  set_time_limit(2m)
  play(() => {
    party = set_off([6, 6, 6, 6, 6, 6], 25)
    (tab, window) = on_phone(party.in_seat(0), party.code)
    expect tab.is_visible("Your turn")
    expect_turn_in_sight(tab, window)
    expect is_within(tab.bounding_box(css(".turn small", showing: "a space behind")), window)
  })
}

// The smallest party has the longest dungeon, and namesakes have the longest buttons.
test "on any road, a turn is in sight wherever the page was scrolled to" {
  set_time_limit(2m)
  (road_length, size) = (RoadLength(each(7, 25)), each(2, 6))
  play(() => {
    people = people_named(List.filled(size, "W".repeat(24)))
    party = gather(List.filled(size, Loot(12)), road_length, people: people)
    (tab, window) = on_phone(party.host(), party.code)
    tab.scroll_by(css("h1"), 0.0, 5000.0)
    party.start()
    for seat in 0..size {
      wait(2s)
      is_mine = seat == party.seat_of(party.names[0])
      for distance in [0.0, -5000.0, 500.0, 5000.0] {
        tab.scroll_by(css(".turn h2"), 0.0, distance)
        expect_turn_in_sight(tab, window, buttons: if is_mine { size } else { 0 })
      }

      expect not tab.overflows_horizontally(css("html, .turn, .marks button, .marks span"))
      party.walk(1)
    }
  })
}

test "on the longest road, the reason that I'm walking on is in sight" {
  set_time_limit(2m)
  play(() => {
    party = set_off([6, 6], 25)
    (tab, window) = on_phone(party.in_seat(0), party.code)
    party.play([:walk, :plant(0), :walk, :plant(0)])
    wait(1s)
    expect is_within(tab.bounding_box(css(".turn p", showing: "nobody is nearby")), window)
  })
}

test "the whole board can be seen on my turn, by scrolling" {
  set_time_limit(2m)
  play(() => {
    party = set_off([6, 6, 6, 6, 6, 6], 25)
    (tab, window) = on_phone(party.in_seat(0), party.code)
    var seen = Set<Int>()
    for _ in 0..3 {
      spaces = tab.bounding_boxes(css(".board .space"))
      for i, space in spaces {
        if is_clear_of_turn(tab, space, window) { seen.add(i) }
      }

      tab.scroll_by(css(".turn h2"), 0.0, 200.0)
    }

    // The dungeon has ten spaces.
    expect seen.size == 10 + 26
  })
}

test "a remark that's being typed as the race starts isn't hidden by the turn" {
  set_time_limit(2m)
  play(() => {
    party = gather([6, 6], 25)
    phones = party.players.map(player => on_phone(player, party.code))
    for (tab, _) in phones { tab.type("Your remark", "I only took thr") }
    party.start()
    wait(2s)
    for (tab, window) in phones {
      for key in ["e", "e"] { tab.press(key) }
      expect is_clear_of_turn(tab, tab.bounding_box("Your remark"), window)
      tab.click("Say")
    }

    wait(2s)
    expect phones[0].0.texts(css(".remarks p")) == ["Ann I only took three", "Bo I only took three"]
  })
}

test "a camp's clock and coins stay in sight, and so does the next leg's turn, even in a replay" {
  set_time_limit(2m)
  play(() => {
    party = set_off([6, 6, 6, 6, 6, 6], 25, legs: 6)
    (tab, window) = on_phone(party.player("Ann"), party.code)
    party.walk_home()
    wait(6s)
    for distance in [0.0, 500.0, 500.0, 5000.0, -5000.0] {
      tab.scroll_by(css(".camp h2"), 0.0, distance)
      boxes = tab.bounding_boxes(css("[role=timer], .coins button, .camp [role=status]"))
      expect boxes.size == 12 and boxes.all(box => is_within(box, window))
    }

    expect not tab.overflows_horizontally(css("html, .card"))
    party.pack([6, 6, 6, 6, 6, 6])
    party.walk(party.seat_of("Ann"))
    wait(6s)
    for leg in ["Leg 2", "Leg 1"] {
      tab.click(leg)
      for distance in [0.0, 500.0, 5000.0] {
        tab.scroll_by(css(".turn h2"), 0.0, distance)
        expect_turn_in_sight(tab, window)
      }
    }
  })
}

test "the standings of six legs fit on a phone, with the longest names" {
  set_time_limit(2m)
  play(() => {
    party = set_off([7, 7, 7], legs: 6, people: people_named(List.filled(3, "W".repeat(24))))
    for leg in 1..=6 {
      if leg > 1 { party.pack([7, 7, 7]) }
      party.walk_home()
    }

    (tab, window) = on_phone(party.host(), party.code)
    cells = tab.bounding_boxes(css(".standings td, .legs button"))
    expect cells.size == 12 + 6 and cells.all(box => box.x + box.width <= window.width - 16.0)
    expect not tab.overflows_horizontally(css("html, .card"))
  })
}

// ## The smallest window

const full_names: List<Text> = [
  "Margaret Thompson",
  "Robert Williams",
  "Christopher Green",
  "Alexandra Novak",
  "Edward Harrington",
  "Florence Okafor",
]

// Everyone has let the camp's clock run out. This is the page of the first to move on leg 2.
fn after_drawn_loot(names: [Text]) -> BrowserTab {
  party = set_off([7, 7, 7, 7, 7, 7], pace: :leisurely, legs: 3, people: people_named(names))
  party.walk_home()
  move_clock(24h)
  wait(3s)
  on_phone(party.in_seat(0), party.code).0
}

// Each match is wholly in the window, and clear of the turn, at some point on the way down.
fn expect_seen_by_scrolling(tab: BrowserTab, target: Str, window: BoundingBox) {
  var seen = Set<Int>()
  for _ in 0..60 {
    (boxes, turn) = (tab.bounding_boxes(target), tab.bounding_box(css(".turn")))
    for i, box in boxes {
      if is_within(box, window) and not box.overlaps(turn) { seen.add(i) }
    }

    if seen.size == boxes.size { break }
    tab.scroll_by(css(".shell > header"), 0.0, 20.0)
  }

  expect seen.size == tab.count(target)
  tab.scroll_by(css(".shell > header"), 0.0, -9000.0)
}

test "six full names and a drawn loot fit on a small phone, even while I look back" {
  set_time_limit(2m)
  play(() => {
    tab = after_drawn_loot(full_names)
    for leg in ["Leg 2", "Leg 1"] {
      tab.click(leg)
      for height in [553, 667] {
        window = resized(tab, 375, height)
        expect_turn_in_sight(tab, window)
        expect tab.bounding_boxes(css(".drawn, .looking-back, .legs"))
          .all(box => is_clear_of_turn(tab, box, window))
        expect_seen_by_scrolling(tab, css(".board .space"), window)
      }
    }
  })
}

// These are on each side of the sizes at which the layout changes.
const windows: List<(Int, Int)> = [
  (375, 553), (375, 767), (375, 768), (667, 553), (959, 553), (960, 553), (960, 767), (960, 768),
  (1920, 553),
]

fn expect_whole_turn_in_any_window(tab: BrowserTab) {
  for (width, height) in windows {
    window = resized(tab, width, height)

    // Beside the board, the turn scrolls with the page.
    distances: List<F64> = if width < 960 { [0.0, 300.0, 600.0, 9000.0] } else { [0.0] }
    for distance in distances {
      tab.scroll_by(css(".shell > header"), 0.0, distance)
      expect_turn_in_sight(tab, window)
      if tab.count(css("#notices p")) > 0 {
        expect not tab.bounding_box(css("#notices")).overlaps(tab.bounding_box(css(".turn")))
      }
    }
  }
}

// Namesakes have their colors too, and W is the widest letter.
test "from 375 by 553 upward my whole turn is in sight, whatever the names and the notices" {
  set_time_limit(3m)
  names = each(full_names, List.filled(6, "W".repeat(24)))
  play(() => {
    tab = after_drawn_loot(names)
    expect_whole_turn_in_any_window(tab)
    tab.click("Leg 1")
    expect_whole_turn_in_any_window(tab)
    for target in [".drawn", ".looking-back", ".legs", ".board .space", ".replay"] {
      expect_seen_by_scrolling(tab, css(target), resized(tab, 375, 553))
    }

    tab.set_network(:offline)
    tab.click("Walk two spaces")
    wait(40s)
    expect tab.count(css("#notices p")) == 2
    expect_whole_turn_in_any_window(tab)
  })
}

test "a camp's clock and coins are in sight on the smallest phone, even while I look back" {
  set_time_limit(2m)
  play(() => {
    party = set_off([6, 6, 6, 6, 6, 6], pace: :brisk, legs: 6)
    party.walk_home()
    wait(121s)
    party.walk_home()
    (tab, _) = on_phone(party.player("Ann"), party.code)
    tab.click("Leg 1")
    window = resized(tab, 375, 553)
    boxes = tab.bounding_boxes(css("[role=timer], .coins button, .camp [role=status], .drawn"))
    expect boxes.size == 13 and boxes.all(box => is_within(box, window))
  })
}

// ## Crowds

// A figure's box takes in its pack and its shadow, and an initial's is a whole line high.
fn expect_initials_uncovered(tab: BrowserTab, travelers: Int) {
  initials = tab.bounding_boxes(css(".token text"))
  figures = tab.bounding_boxes(css(".token .traveler"))
  marks = tab.bounding_boxes(css(".pointer, .planted"))
  expect initials.size == travelers
  for seat, initial in initials {
    // The chest is drawn first, and those who move later are drawn on top.
    expect not figures[seat + 1..].any(figure => figure.overlaps(initial))
    expect not marks.any(mark => mark.overlaps(initial)) and initial.height >= 12.0
  }
}

test "all six initials can be read at the gate" {
  set_time_limit(2m)
  play(() => {
    party = set_off([6, 6, 6, 6, 6, 6], 25)
    (tab, window) = on_phone(party.in_seat(0), party.code)
    expect_initials_uncovered(tab, 6)
    expect tab.bounding_boxes(css(".token text")).all(box => is_clear_of_turn(tab, box, window))
  })
}

fn six_with_wide_initials() -> Party {
  set_off([6, 6, 6, 6, 6, 6], people: people_named(List.filled_by(6, i => "W{i}")))
}

// The party moves one by one to the next space or the one after, where the chest then joins it.
test "no initial is covered in a crowd of any size, by a neighbor, a mark or the chest" {
  set_time_limit(2m)
  is_planting = each(false, true)
  play(() => {
    party = six_with_wide_initials()
    (tab, _) = on_phone(party.in_seat(0), party.code)
    for seat in 0..6 {
      expect_initials_uncovered(tab, 6)
      party.play([if is_planting { Move.plant((seat + 1) % 6) } else { :walk }])
      wait(4s)
    }

    expect party.sight_in_seat(0).frames.last()?.happening is some(:bit(_, _))
    expect_initials_uncovered(tab, 6)
    eyes = tab.bounding_boxes(css(".board .chest .ink"))
    expect not tab.bounding_boxes(css(".token .traveler"))
      .any(it => eyes.any(eye => eye.overlaps(it)))
  })
}

test "the pointer over someone in the front rank covers no initial behind them" {
  set_time_limit(2m)
  play(() => {
    party = six_with_wide_initials()
    plants = List.filled(3, Move.plant(5))
    party.play(plants + List.filled(3, Move.walk) + plants)
    expect party.sight_in_seat(0).frames.last()?.pieces.all(piece => piece.space == 2) == true
    expect_initials_uncovered(on_phone(party.in_seat(0), party.code).0, 6)
  })
}
