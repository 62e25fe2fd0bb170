// An expedition's screens, as several people use them.
import test_tabs { BrowserTab, css }
import server/scenarios { wait }
import ../share/rulebook { Loot }
import ./expeditions { at_first_camp, at_second_camp, run_last_leg }
import ./games { crowned }
import ./main { play }
import ./party { gather, lined_up }

with scenarios, test_tabs

// Each row has a name, a hoard, the hauls once there are any, and a total.
fn standings(tab: BrowserTab) -> List<Text> {
  columns = tab.count(css(".standings th"))
  tab.texts(css(".standings td")).chunks(columns).map(row => row.join(" | "))
}

test "How to play explains expeditions, even to a visitor" {
  play(() => {
    tab = test_tabs.open_tab("/")
    for words in ["2 to 6 races", "a hoard of 7 coins for each leg", "leave 3 for each later leg"] {
      expect tab.has_text(css(".expeditions"), words)
    }
  })
}

test "the lobby shows full hoards and no score" {
  play(() => {
    tab = gather([5, 6], pace: :brisk, legs: 2).tab_for("Bo")
    expect tab.has_text(css("hgroup"), "Leg 1 of 2")
    expect standings(tab) == ["Ann | 14 | 0", "Bo (you) | 14 | 0"]
  })
}

test "the standings change only when a leg ends" {
  play(() => {
    party = at_first_camp()
    ann = party.tab_for("Ann")
    after_one_leg: List<Text> = ["Bo | 13 | 8 | 8", "Cy | 16 | 5 | 5", "Ann (you) | 9 | 0 | 0"]
    expect ann.has_text(css("hgroup"), "Camp before leg 2 of 3") and standings(ann) == after_one_leg
    party.pack([6, 4, 12])
    party.walk(9)

    // Cy has been bitten, and now has a choice to wait for.
    party.play([:plant(party.seat_of("Cy"))])
    wait(10s)
    expect ann.has_text(css("hgroup"), "Leg 2 of 3") and standings(ann) == after_one_leg
    expect ann.is_visible("Your pack: 5 coins") and ann.has_text(css(".turn"), "You're home.")
    party.walk(2)
    wait(2s)
    expect standings(ann)
      == ["Bo | 9 | 8 + 4 | 12", "Cy | 4 | 5 + 1 | 6", "Ann (you) | 3 | 0 + 5 | 5"]
  })
}

// ## At camp

fn offered(tab: BrowserTab) -> Text { tab.texts(css(".coins button")).join(" ") }

test "a camp shows the coming order and who has packed, and offers what each hoard allows" {
  play(() => {
    party = at_first_camp()
    (ann, bo, cy) = (party.tab_for("Ann"), party.tab_for("Bo"), party.tab_for("Cy"))
    expect offered(ann) == "3 4 5 6" and offered(bo) == "3 4 5 6 7 8 9 10"
    expect offered(cy) == "3 4 5 6 7 8 9 10 11 12"
    expect bo.has_text(css(".camp"), "Your hoard has 13 coins.")
    expect bo.texts(css(".coming li > div")) == ["Ann", "Cy", "Bo (you)"]
    expect bo.texts(css(".pack")) == ["0", "8", "5"] and bo.is_visible("Ann Good luck")
    expect not bo.is_visible("Race again") and bo.count(css(".outcome")) == 0

    bo.click("Take 10 coins")
    bo.click("Take 4 coins")
    ann.click("Take 6 coins")
    wait(2s)
    expect bo.is_visible("You've packed 4 coins.")
    expect cy.texts(css(".coming .status")) == ["Packed", "Choosing", "Packed"]
    cy.press_in("Take 9 coins", "enter")
    wait(2s)
    expect cy.count(css("main:focus, main :focus")) == 1
    expect ann.is_visible("Your turn") and bo.texts(css(".pack")) == ["?", "?", "4"]
    ann.click("Walk two spaces")
    wait(2s)
    expect cy.is_visible("Your turn") and cy.is_visible("Your pack: 9 coins")
  })
}

test "until I've packed, my list of races and my tab say so, even if it has been hidden" {
  play(() => {
    party = lined_up("Ann Bo Cy", [5, 6, 7], pace: :brisk, legs: 2)
    (tab, list) = (party.tab_for("Ann"), party.player("Ann").open_tab("/"))
    tab.hide()
    party.walk_home()
    wait(6s)
    expect tab.title() == "Time to pack! · Ann's expedition"
    expect list.texts(css(".race .badge")) == ["Time to pack!"]
    party.pack([5])
    wait(6s)
    expect tab.title() == "Ann's expedition" and list.texts(css(".race .badge")) == ["At camp"]
    party.pack([5, 6, 7])
    party.walk(1)
    wait(6s)
    expect tab.title() == "Your turn! · Ann's expedition"
  })
}

test "whoever lets the clock run out is told what was drawn, and has their whole first turn" {
  play(() => {
    party = at_first_camp()
    (ann, bo) = (party.tab_for("Ann"), party.tab_for("Bo"))
    party.pack_for("Bo", 4)
    party.pack_for("Cy", 9)
    wait(party.camp().due - Clock.now() - 1m)
    expect ann.title().starts_with("Time to pack!") and not bo.title().starts_with("Time to pack!")
    expect ann.texts(css("[role=timer]"))[0] is "1:00" | "0:59"
    wait(88s)
    expect ann.has_text(css(".drawn"), "leg 2 was drawn at random: {party.loot_of("Ann")} coins.")
    expect ann.is_visible("Your turn") and bo.count(css(".drawn")) == 0
    expect bo.texts(css(".pack")) == ["?", "?", "4"]
  })
}

test "the notice of a drawn loot lasts until the next leg starts, whichever leg I'm looking at" {
  play(() => {
    party = at_first_camp()
    ann = party.tab_for("Ann")
    party.pack_for("Bo", 4)
    party.pack_for("Cy", 9)
    wait(party.camp().due - Clock.now() + 2s)
    drawn = party.loot_of("Ann")
    notice = "The camp's clock ran out, so your loot for leg 2 was drawn at random: {drawn} coins."
    ann.click("Leg 1")
    expect ann.is_visible("You're looking back at leg 1.") and ann.is_visible(notice)
    ann.click("Back to leg 2")
    party.walk_home()
    wait(10s)
    expect ann.is_visible("Pack for leg 3") and ann.is_visible(notice)

    ann.click("Replay")
    ann.click("Pause")
    party.pack([3, 3, 3])
    wait(2s)
    expect ann.count(css(".drawn")) == 0
    expect ann.is_visible("You're looking back at leg 2.") and ann.is_visible("Back to leg 3")
  })
}

test "a packing that's held up until the next camp is refused there" {
  play(() => {
    party = at_first_camp()
    bo = party.tab_for("Bo")
    bo.set_network(:late_request(10s))
    bo.click("Take 5 coins")
    party.pack([6, 4, 9])
    party.walk_home()
    bo.set_network(:ok)
    wait(20s)
    expect bo.has_text(css("body"), "That was meant for another leg.")
      and party.camp("Bo").my_loot is none
  })
}

test "a remark that's being typed outlasts the end of a leg and the start of the next" {
  play(() => {
    party = lined_up("Ann Bo Cy", [5, 6, 7], pace: :brisk, legs: 2)
    tab = party.tab_for("Ann")
    tab.type("Your remark", "I only took thr")
    party.walk_home()
    wait(6s)
    party.pack([5, 6, 7])
    wait(2s)
    expect tab.is_focused("Your remark") and tab.value("Your remark") == "I only took thr"
  })
}

// ## The end

test "the highest total wins, whoever did best on the last leg" {
  play(() => {
    party = at_second_camp()
    (ann, bo) = (party.tab_for("Ann"), party.tab_for("Bo"))
    expect offered(ann) == "3"
    run_last_leg(party)
    wait(10s)
    expect ann.is_visible("Bo wins!") and bo.is_visible("You win!")
    expect ann.is_visible("That's 12 coins safely home in 3 legs.")
    expect standings(ann)
      == ["Bo | 3 | 8 + 4 + 0 | 12", "Cy | 0 | 5 + 0 + 6 | 11", "Ann (you) | 0 | 0 + 6 + 3 | 9"]
    expect ann.is_visible("Where the coins went on leg 3") and ann.title() == "Ann's expedition"
    bo.click("Your races")
    expect bo.texts(css(".stats dd")) == ["1", "1", "12"] and bo.count(css(".race")) == 0
    row = bo.texts(css(".record td"))
    expect row.size == 4 and row[0] == "Ann's expedition" and row[2..] == ["Bo", "12"]
  })
}

test "equal totals share the win whatever is left in the hoards, and a rematch starts afresh" {
  play(() => {
    party = lined_up("Ann Bo Cy", [7, 6, 3], pace: :brisk, legs: 2)
    party.walk_home()
    party.pack([5, 8, 3])
    party.walk_home()
    cy = party.tab_for("Cy")
    expect standings(cy)
      == ["Cy (you) | 8 | 3 + 3 | 6", "Bo | 0 | 6 + 0 | 6", "Ann | 2 | 0 + 5 | 5"]
    expect cy.is_visible("Cy and Bo share the win!")
    cy.click("Race again")
    expect cy.value("Kind of race") == "2" and cy.is_visible("7 spaces")
    cy.click("Open the expedition")
    expect cy.has_text(css("hgroup"), "Leg 1 of 2") and standings(cy) == ["Cy (you) | 14 | 0"]
  })
}

test "the standings and the coins say which leg they're of, and a leg gives nobody a crown" {
  play(() => {
    party = lined_up("Ann Bo Cy", [7, 6, 3], legs: 2)
    party.walk_home()
    cy = party.tab_for("Cy")
    expect cy.is_visible("Standings after leg 1") and cy.is_visible("Where the coins went on leg 1")
    expect crowned(cy).is_empty()
    party.pack([5, 8, 3])
    party.walk_home()
    wait(10s)
    expect cy.texts(css(".outcome :is(h2, p)"))
      == ["Cy and Bo share the win!", "That's 6 coins each in 2 legs."]
    expect cy.is_visible("Standings after leg 2") and cy.is_visible("Where the coins went on leg 2")
    expect crowned(cy).is_empty()
  })
}

// Everyone creeps along, and the chest has time to eat every pack.
test "nobody wins an expedition with nothing" {
  play(() => {
    party = lined_up("Ann Bo Cy", [7, 7, 7], pace: :brisk, legs: 2)
    for leg in 1..=2 {
      if leg == 2 { party.pack([7, 7, 7]) }
      for _ in 0..2 { party.play([:plant(1), :plant(2), :plant(0)]) }
      party.walk_home()
    }

    tab = party.tab_for("Ann")
    expect tab.is_visible("The chest wins!") and tab.is_visible("Not one coin got home in 2 legs.")
    tab.click("Your races")
    expect tab.texts(css(".stats dd")) == ["1", "0", "0"]
  })
}

// ## Replays

test "I can replay an earlier leg with its packs open, and am still shown my turn when it comes" {
  play(() => {
    party = at_first_camp()
    party.pack([6, 4, each(Loot(3), 12)])
    party.walk(1)
    ann = party.tab_for("Ann")
    expect standings(ann).has("Cy | 16 | 5 | 5") and ann.texts(css(".pack")) == ["6", "?", "?"]
    ann.click("Leg 1")
    ann.click("Replay")
    expect ann.is_visible("You're looking back at leg 1.") and ann.is_visible("Cy's turn")
    expect ann.texts(css(".party .name")) == ["Ann (you)", "Bo", "Cy"]
    expect ann.texts(css(".pack")) == ["12", "8", "5"] and ann.is_visible("Your pack: 6 coins")

    party.walk(2)
    wait(2s)
    expect ann.is_visible("Pause") and ann.title() == "Your turn! · Ann's expedition"
    expect ann.texts(css(".marks button")) == ["Cy", "Bo"]
    ann.click("Plant a coin on Cy")
    expect party.sight_for("Ann").frames.last()?.happening == :planted(0, 1)
    ann.click("Back to leg 2")
    expect ann.texts(css(".pack")) == ["5", "?", "?"] and not ann.is_visible("Replay")
  })
}

test "a replay stays through a camp and the next start, and every leg can be seen afterward" {
  play(() => {
    party = at_first_camp()
    party.pack([6, 4, 9])
    cy = party.tab_for("Cy")
    cy.click("Leg 1")
    party.walk_home()
    wait(2s)
    expect cy.title().starts_with("Time to pack!") and offered(cy) == "3 4 5 6 7"
    run_last_leg(party)
    wait(2s)
    expect cy.is_visible("Bo wins!") and cy.is_visible("Where the coins went on leg 1")
    cy.click("Leg 2")
    expect cy.texts(css(".ledger td")).chunks(6).map(row => row.join(" "))
      == ["Ann 6 0 0 0 6", "Bo 4 0 0 0 4", "Cy (you) 9 0 0 9 0"]
    cy.click("Leg 3")
    cy.click("Replay")
    expect cy.texts(css(".pack")) == ["7", "3", "6"] and cy.count(css(".looking-back")) == 0
  })
}

fn caption(tab: BrowserTab) -> Text { copy tab.texts(css(".caption"))[0] }

test "a replay that I've paused at camp keeps its place when the next leg starts" {
  play(() => {
    party = at_first_camp()
    (bo, cy) = (party.tab_for("Bo"), party.tab_for("Cy"))
    bo.click("Take 4 coins")
    bo.click("Replay")
    wait(3.5s)
    bo.click("Pause")
    story = bo.texts(css(".journal p"))
    expect caption(bo) == "Cy walked to space 2." and bo.count(css(".looking-back")) == 0
    for name in ["Ann", "Cy"] { party.pack_for(name, 5) }
    wait(2s)
    expect caption(bo) == "Cy walked to space 2." and bo.texts(css(".journal p")) == story
    expect bo.is_visible("You're looking back at leg 1.") and bo.is_visible("Ann's turn")
    expect bo.is_focused("Replay") and bo.value("Moment in the race") == "3"
    expect caption(cy).starts_with("You all set off.") and not cy.is_visible("Replay")

    party.walk(2)
    wait(2s)
    expect bo.is_visible("Walk two spaces") and caption(bo) == "Cy walked to space 2."
    bo.click("Back to leg 2")
    expect bo.texts(css(".pack")) == ["?", "?", "4"] and not bo.is_visible("Replay")
  })
}

test "a replay plays on as the camp's clock runs out, unless it has reached its end" {
  head_start = each(3.5s, 30s)
  play(() => {
    party = at_first_camp()
    bo = party.tab_for("Bo")
    wait(party.camp().due - Clock.now() - head_start)
    bo.click("Replay")
    wait(head_start + 2s)
    expect bo.is_visible("Ann's turn")
    if head_start == 30s {
      expect caption(bo).starts_with("You all set off.") and bo.count(css(".replay")) == 0
    } else {
      expect bo.is_visible("Pause") and bo.value("Moment in the race") == "5"
      wait(20s)
      expect caption(bo) == "Cy got home." and bo.is_visible("You're looking back at leg 1.")
    }
  })
}

// Where a replay stands. The heading of the results says which leg it's of.
data Place { heading: List<Text>, moment: Int, last: Int, is_playing: Bool }

fn place_in(tab: BrowserTab) -> Place {
  Place {
    heading: tab.texts(css(".ledger h2")),
    moment: tab.value("Moment in the race").to_int() else never,
    last: tab.attribute("Moment in the race", "max")?.to_int() else never,
    is_playing: tab.is_visible("Pause"),
  }
}

test "whatever I've pressed, only I end a replay, and without one I follow the expedition" {
  set_time_limit(2m)
  buttons: List<Text> = [
    css(".replay > :first-child"),
    "Step back",
    "Step forward",
    "Leg 1",
    "Leg 2",
  ]
  (first, misses_the_leg) = (buttons[each(0..5)], each(false, true))
  play(() => {
    party = at_second_camp()
    tabs = buttons.map(_ => party.tab_for("Bo"))
    for i, tab in tabs {
      tab.press_in(first, "enter")
      tab.press_in(buttons[i], "enter")
    }

    wait(1.5s)
    (places, noted_at) = (tabs.map(place_in), Clock.now())
    if misses_the_leg {
      for tab in tabs { tab.hide() }
      run_last_leg(party)
      for tab in tabs { tab.show() }
    } else {
      party.pack([3, 6, 7])
    }

    wait(noted_at + 5s - Clock.now())
    for i, was in places {
      if was.heading == ["Where the coins went on leg 2"] and was.moment == was.last {
        expect tabs[i].texts(css(".legs [aria-pressed=true]")) == ["Leg 3"]
      } else {
        played = if was.is_playing { 5 } else { 0 }
        expect place_in(tabs[i]) == Place { ..was, moment: was.moment + played }
        expect tabs[i].is_visible("Back to leg 3")
      }
    }
  })
}
