// A race's screen, as several people use it.
import test_tabs { BrowserTab, css, open_tab }
import server/scenarios { wait }
import ../share/rulebook { Loot, Move, RoadLength }
import ./account { join_by_form, joined }
import ./lobby
import ./main { play }
import ./party { Party, gather, open_race, set_off }

with scenarios, test_tabs

test "a newcomer can play a first race by the steps in README.md" {
  play(() => {
    ann = open_tab("/")
    join_by_form(ann, "Ann")
    ann.click("Open the race")
    for _ in 0..3 { ann.click("Add a bot") }
    ann.click(css(".coins button", text: "7"))
    ann.click("Start the race")
    for _round in 1..=7 {
      wait(15s)
      if ann.is_visible("Your turn") { ann.click(css(".turn button", showing: "Walk")) }
    }

    wait(1m)
    expect ann.count(css(".outcome")) == 1 and ann.is_visible("Where the coins went")
  })
}

test "a host sets the road's length, and a newcomer follows their link and packs" {
  play(() => {
    ann = joined("Ann").open_tab("/")
    ann.type("Road length", "19")
    ann.type("Time for a turn", "brisk")
    ann.click("Open the race")
    expect ann.is_visible("19 spaces to home · 30 seconds a turn")
    ann.click("Copy the link")
    expect ann.copied() is some(link) and link.starts_with("http") and link.ends_with(ann.address())

    bo = open_tab(ann.address(), browser: "bo")
    join_by_form(bo, "Bo")
    bo.click("Join the race")
    expect bo.has_text(css(".odds"), "With 2 travelers, the chest starts 9 spaces behind.")
    bo.click("Take 9 coins")
    expect bo.is_visible("You've packed 9 coins.")
    wait(2s)
    expect ann.texts(css(".party li > div")) == ["Ann (you)", "Bo"]
    expect ann.texts(css(".party .status")) == ["Choosing", "Packed"]
    expect not bo.is_visible("Remove Ann") and not bo.is_visible("Call off the race")
  })
}

test "a code that's read aloud can be typed in, and a wrong one is explained" {
  play(() => {
    host = joined("Ann")
    (ann, bo) = (host.open_tab("/races/{open_race(host)}"), joined("Bo").open_tab("/"))
    bo.type("Their code", "nosuch")
    bo.click("Join the race")
    expect bo.has_text(css("main"), "There's no race with that code.")
    bo.type("Their code", ann.texts(css(".race-code"))[0].lower_ascii())
    bo.click("Join the race")
    expect bo.address() == ann.address()
    bo.click("Your races")
    expect bo.texts(css(".race p")) == ["7 spaces · Ann, Bo"]
  })
}

test "a link that was copied from the lobby can be pasted, even if a chat app added to it" {
  play(() => {
    host = joined("Ann")
    code = open_race(host)
    (ann, bo) = (host.open_tab("/races/{code}?fbclid=abc"), joined("Bo").open_tab("/"))
    ann.click("Copy the link")
    bo.type("Their code", ann.copied() else never)
    bo.click("Join the race")
    expect bo.address() == "/races/{code}"
  })
}

test "a guest's screen follows when they're removed, and when the race is called off" {
  play(() => {
    host = joined("Ann")
    ann = host.open_tab("/races/{open_race(host)}")
    bo = joined("Bo").open_tab(ann.address())
    bo.click("Join the race")
    wait(2s)
    cy = joined("Cy").open_tab(ann.address())
    ann.click("Remove Bo")
    ann.click("Remove them")
    wait(2s)
    expect bo.is_visible("The host has removed you from this race.")
    ann.click("Call off the race")
    ann.click("Call it off")
    wait(2s)
    expect ann.address() == "/" and ann.count(css(".race")) == 0
    expect cy.has_text(css("h1"), "It may have been called off.")
  })
}

test "a full race offers no seat, until someone leaves" {
  play(() => {
    party = gather([6, 6, 6, 6, 6, 6])
    gus = joined("Gus").open_tab("/races/{party.code}")
    expect gus.is_visible("This race is full") and gus.is_visible("Host one of your own")
    expect gus.count(css("main button")) == 0
    party.player("Di").send(Server.lobby.leave(party.code))
    wait(2s)
    expect gus.texts(css("main h2")) == ["You're invited", "Travelers 5 of 6"]
    expect gus.is_visible("Join the race")
  })
}

test "the host is told what the race is waiting for, and then starts it" {
  play(() => {
    host = joined("Ann")
    ann = host.open_tab("/races/{open_race(host)}")
    expect ann.is_disabled("Start the race") and ann.has_text(css("main"), "Invite a friend or")
    ann.click("Add a bot")
    expect ann.is_disabled("Start the race") and ann.is_visible("Pack your loot first.")
    expect ann.texts(css(".party li > div")) == ["Ann (you)", "Juniper (bot)"]
    for _ in 0..3 { ann.click("Add a bot") }
    expect ann.has_text(
      css(".odds"),
      "2 spaces behind. If you all just walk, it catches the 2 richest.",
    )
    ann.click("Take 5 coins")
    ann.click("Start the race")
    expect ann.count(css(".token")) == 6 and ann.count(css(".pile svg")) == 5
  })
}

// ## On the road

fn is_drawn_at(tab: BrowserTab, name: Str, x: Int, y: Int) -> Bool {
  tab.attribute(css("[data-name='{name}']"), "transform") == "translate({x} {y})"
}

// The gate is drawn at (105, 275), with the dungeon's last space at (105, 105). Spaces are 110
// apart.
test "the board shows each move, and then the chest's" {
  play(() => {
    party = set_off([6, 6], 9)
    tab = party.tab_in_seat(0)
    party.play([:plant(1), :walk])
    expect is_drawn_at(tab, "The chest", 435, 115)
    wait(5s)
    expect is_drawn_at(tab, party.order()[0], 215, 283)
      and is_drawn_at(tab, party.order()[1], 325, 283)
    expect is_drawn_at(tab, "The chest", 105, 115)
  })
}

test "each player reads the same round from their own side" {
  play(() => {
    party = set_off([6, 6, 6])
    party.play([:plant(1), :walk, :walk, :plant(1), :walk, :walk])
    [first, second, third] = party.order() else never
    (receiver, bystander) = (party.tab_in_seat(1), party.tab_in_seat(2))
    expect receiver.texts(css(".pack")) == ["?", "8", "?"]
    expect bystander.texts(css(".pack")) == ["?", "?", "6"]
    expect receiver.is_visible("{first} crept to space 2 and planted a coin on you.")
    expect bystander.texts(css(".journal p"))[..5] == [
      "The chest bounded to space 3. It's after {second} or you.",
      "You walked to space 4.",
      "{second} walked to space 4.",
      "{first} crept to space 2 and planted a coin on someone.",
      "The chest bounded to the gate. It could be after any of you.",
    ]
    expect bystander.texts(css(".party .name")) == [first, second, "{third} (you)"]
    expect bystander.texts(css(".party [aria-current] small")) == ["5 to go · chest 1 ahead"]
    expect bystander.is_visible("Round 3") and bystander.is_visible("3 to go · chest 1 behind")
  })
}

test "a player plants from the page, and the receiver's screen follows" {
  play(() => {
    party = set_off([6, 6])
    (first, second) = (party.tab_in_seat(0), party.tab_in_seat(1))
    expect first.title() == "Your turn! · Ann's race" and second.title() == "Ann's race"
    expect second.is_visible("{party.order()[0]}'s turn")
      and not second.is_visible("Walk two spaces")
    first.click("Plant a coin on {party.order()[1]}")
    wait(2s)
    expect first.is_visible("Your pack: 5 coins") and second.is_visible("Your pack: 7 coins")
    first.hide()
    second.click("Walk two spaces")
    wait(6s)
    expect first.title().starts_with("Your turn!")
  })
}

test "a player who waits for the start in another tab is told that it's their turn" {
  play(() => {
    party = gather([5, 6], pace: :brisk)
    tabs = party.names.map(name => party.tab_for(name))
    for tab in tabs { tab.hide() }
    party.start()
    wait(6s)
    expect tabs.count(tab => tab.title() == "Your turn! · Ann's race") == 1
  })
}

test "whenever a tab was hidden, its title says just when it's that player's turn" {
  hidden_at = each(0..=8)
  play(() => {
    party = gather([5, 6])
    tabs = party.names.map(name => party.tab_for(name))

    // The first change is the start. The last move or two play themselves, and end the race.
    for change in 0..=8 {
      for tab in tabs {
        if change == hidden_at { tab.hide() }
      }

      if change == 0 {
        party.start()
      } else if party.sight_for("Ann").turn is not none {
        party.walk(1)
      }

      wait(6s)
      for i, name in party.names {
        sight = party.sight_for(name)
        expect tabs[i].title().starts_with("Your turn!") == (sight.turn == sight.seat)
      }
    }
  })
}

test "the page offers a plant only on those in reach, and only with a coin to give" {
  play(() => {
    party = set_off([4, 4, 4], 25)
    (giver, tab) = (party.tab_in_seat(0), party.tab_in_seat(1))
    expect giver.is_visible("You have a step to spare, so that won't make you late.")
    party.play([:plant(1), :walk, :walk])
    wait(6s)
    expect giver.is_visible("That would get you home a round later.")

    // A step from space 4 to 5 reaches the giver on 3, but one from 6 to 7 doesn't reach them on 4.
    party.play([:plant(1), :walk, :walk, :plant(1)])
    wait(6s)
    expect tab.texts(css(".marks button")) == [party.order()[0], party.order()[2]]
    party.play([:walk, :walk, :plant(1)])
    wait(6s)
    expect tab.texts(css(".marks button")) == [party.order()[2]]
    expect party.play([:plant(0)]) fails e and e.message.starts_with("They aren't nearby.")
  })
}

test "a player whose pack is secretly empty is offered just the walk" {
  play(() => {
    party = set_off([3, 3, 3], 25)
    giver = party.tab_in_seat(0)
    for _ in 0..3 { party.play([:plant(1), :plant(2), :walk]) }
    wait(6s)
    expect giver.is_visible("Walk two spaces") and giver.count(css("[role=timer]")) == 1
    expect giver.title() == "Your turn! · Ann's race"
    expect giver.is_visible("You have no coin to plant.") and giver.count(css(".marks button")) == 0
  })
}

const lost_space =
  "planting leaves you a space behind where walking would, which may help the chest catch you."

test "a player who is told of a step to spare is warned of the space that it costs" {
  play(() => {
    tab = set_off([6, 6], 25).tab_in_seat(0)
    expect tab.has_text(css(".turn"), "step to spare") and tab.has_text(css(".turn"), lost_space)
    tab.click("How to play")
    expect tab.has_text(css(".rules"), "step to spare") and tab.has_text(css(".rules"), lost_space)
  })
}

// On the last space, a plant gets its giver home just as a walk does.
test "the warning comes just when a spare step would cost a space, whatever is in the packs" {
  (loots, opening) = (each([Loot(4), 12], [12, 4]), each(Move.walk, :plant(1)))
  play(() => {
    party = set_off(loots, 9)
    party.play([opening, :walk])
    while party.sight_in_seat(0).turn == 0 {
      (tab, frames) = (party.tab_in_seat(0), party.sight_in_seat(0).frames)
      to_go = 9 - frames[frames.size - 1].pieces[0].space
      is_spare = tab.count(css(".marks button")) > 0 and to_go % 2 == 1 and to_go > 1
      expect tab.screen().contains("to spare") == is_spare
      expect tab.screen().contains(lost_space) == is_spare
      tab.close()
      party.walk(1)
      if party.sight_in_seat(0).turn == 1 { party.walk(1) }
    }
  })
}

test "a player who gets home first waits, and the other packs stay shut" {
  play(() => {
    party = set_off([6, 6])
    party.walk(6)
    tab = party.tab_in_seat(0)
    expect tab.is_visible("Or creep home, and plant a coin on:")
    tab.click("Walk home")
    expect tab.is_visible("You're home. The packs are opened when everyone is.")
    expect tab.texts(css(".pack")) == ["6", "?"]
  })
}

test "a coin is planted once, whatever the network does" {
  play(() => {
    party = set_off([6, 6])
    tab = party.tab_in_seat(0)
    tab.set_network(each(:lost_request(1), :lost_reply(1), :repeat(5s)))
    tab.click("Plant a coin on {party.order()[1]}")
    wait(45s)
    expect tab.is_visible("Your pack: 5 coins") and party.sight_in_seat(0).frames.size == 2
  })
}

test "the clock counts down, and a move that arrives after it has run out is explained" {
  play(() => {
    party = set_off([6, 6], pace: :brisk)
    tab = party.tab_in_seat(0)
    wait(28.5s)
    expect tab.texts(css("[role=timer]")) == ["0:01"]
    tab.set_network(:late_request(3s))
    tab.click("Plant a coin on {party.order()[1]}")
    wait(5s)
    expect tab.has_text(css("body"), "It isn't your turn.") and tab.is_visible("Your pack: 6 coins")
  })
}

test "a player whose connection comes back with seconds to spare can still plant" {
  play(() => {
    party = set_off([6, 6, 6, 6], 13, :brisk)
    tab = party.tab_in_seat(0)
    tab.set_network(:offline)
    party.walk(4)
    wait(27s)
    tab.set_network(:ok)
    wait(1s)
    tab.click("Plant a coin on {party.order()[1]}")
    expect party.sight_in_seat(0).frames.last()?.happening == :planted(0, 1)
  })
}

// On the short road the chest bites after the first round, so a pack may have just been emptied,
// and then the turn plays itself.
test "however far behind the board is, a turn comes at once with its clock, its pack and its moves" {
  (unseen, road_length) = (each(1..=6), RoadLength(each(7, 13)))
  play(() => {
    party = set_off([6, 6, 6, 6, 6, 6], road_length)
    moves = [Move.walk, :walk, :walk, :walk, :walk, :plant(0)]
    party.play(moves[..6 - unseen])
    tab = party.tab_in_seat(0)
    tab.hide()
    party.play(moves[6 - unseen..])
    tab.show()
    (coins, marks, clocks) = if road_length == 7 { (0, 0, 0) } else { (7, 5, 1) }
    prompt: Str = if coins == 0 {
      "You're walking on because your pack is empty."
    } else {
      "Walk two spaces"
    }

    expect tab.is_visible(prompt) and tab.is_visible("Your pack: {coins} coins")
    expect tab.count(css(".marks button")) == marks and tab.count(css("[role=timer]")) == clocks
  })
}

test "a board that's far behind skips ahead, and shows another's turn only once it has caught up" {
  play(() => {
    party = set_off([6, 6, 6, 6, 6, 6], 13)
    (order, tab) = (party.order(), party.tab_in_seat(5))
    tab.hide()
    party.walk(8)
    tab.show()
    wait(0.5s)
    for caption in [
      "{order[4]} walked to space 2.",
      "You walked to space 2.",
      "The chest bounded through the dungeon. It could be after any of you.",
      "{order[0]} walked to space 4.",
    ] {
      expect tab.texts(css(".caption")) == [caption]
      expect tab.is_visible("Watch the road…") and tab.count(css("[role=timer]")) == 0
      wait(1s)
    }

    expect tab.texts(css(".caption")) == ["{order[1]} walked to space 4."]
    expect tab.is_visible("{order[2]}'s turn") and tab.count(css("[role=timer]")) == 1
  })
}

test "on the last space, at a day a turn, I'm shown hours and told that either move gets me home" {
  play(() => {
    party = set_off([6, 6], pace: :leisurely)
    party.walk(6)
    tab = party.tab_in_seat(0)
    wait(90s)
    expect tab.texts(css("[role=timer]")) == ["23 h 58 min"]
    expect tab.is_visible("Walk home") and tab.is_visible("Plant a coin on {party.order()[1]}")
    expect tab.is_visible("Either way, you're home this turn.")
  })
}

// ## When it's over

// Ann has 9, Bo 8 and Cy 5. Ann plants on Bo, so the chest catches Bo instead, on space 6.
fn frame_bo() -> Party {
  party = set_off([9, 8, 5])
  for name in party.order() {
    party.play([if name == "Ann" { :plant(party.seat_of("Bo")) } else { :walk }])
  }

  party
}

test "everyone is told who won, and where each coin went" {
  play(() => {
    party = frame_bo()
    (ann, cy) = (party.tab_for("Ann"), party.tab_for("Cy"))
    expect not ann.is_visible("Replay")
    party.walk_home()
    wait(10s)
    expect ann.is_visible("You win!") and cy.is_visible("Ann wins!")
    expect cy.is_visible("That's 8 coins safely home. The chest ate 9 coins.")
    expect cy.texts(css(".ledger td")).chunks(6).map(row => row.join(" "))
      == ["Ann 9 1 0 0 8", "Cy (you) 5 0 0 0 5", "Bo 8 0 1 9 0"]
  })
}

test "a replay opens every pack, and says whom the chest was after" {
  play(() => {
    party = frame_bo()
    party.walk_home()
    (tab, bo) = (party.tab_for("Cy"), party.seat_of("Bo"))
    tab.click("Replay")
    expect tab.texts(css(".pack"))[bo] == "8" and not tab.is_visible("Bitten")
    wait(4.5s)
    tab.click("Pause")
    wait(5s)
    expect tab.texts(css(".caption")) == ["The chest bounded to the gate. It's after Bo."]
    expect tab.texts(css(".pack"))[bo] == "9" and tab.is_visible("Ann wins!")
    tab.type("Moment in the race", "13")
    tab.click("Step back")
    expect tab.texts(css(".caption")) == ["The chest caught Bo and ate 9 coins!"]
    expect tab.texts(css(".party li:has(.badge) .name")) == ["Bo"]
  })
}

test "a replay is started and paused with the same key" {
  play(() => {
    party = frame_bo()
    party.walk_home()
    tab = party.tab_in_seat(0)
    tab.press_in("Replay", "enter")
    expect tab.is_focused("Pause")
    wait(2s)
    tab.press("enter")
    expect tab.is_focused("Replay")
  })
}

test "a tie is shared" {
  play(() => {
    party = set_off([7, 12, 7])
    party.walk_home()
    winners = party.order().filter(name => name != "Bo").join(" and ")
    expect party.tab_in_seat(0).is_visible("{winners} share the win!")
  })
}

test "three who tie are named in their order of turns, and only they have a crown" {
  play(() => {
    party = set_off([5, 5, 5, 12, 11, 10])
    party.walk_home()
    tab = party.tab_for("Di")
    winners = party.order().filter(name => name is "Ann" | "Bo" | "Cy")
    expect tab.texts(css(".outcome :is(h2, p)")) == [
      "{winners[0]}, {winners[1]} and {winners[2]} share the win!",
      "That's 5 coins each. The chest ate 33 coins.",
    ]
    expect crowned(tab) == winners
  })
}

// Those who have a crown in "Where the coins went". It's the only picture there but their figures.
pub fn crowned(tab: BrowserTab) -> List<Text> {
  tab.texts(css(".ledger .who:has(> svg:not(.figure))"))
}

test "nobody wins if the chest eats everything" {
  play(() => {
    party = set_off([5, 6])
    for _ in 0..2 { party.play([:plant(1), :plant(0)]) }
    party.walk_home()
    tab = party.tab_in_seat(0)
    expect tab.is_visible("The chest wins!")
    expect tab.is_visible("Not one coin got home. The chest ate 11 coins.")
  })
}

// ## With only a keyboard

fn press_and_keep_focus(tab: BrowserTab, buttons: [Str]) {
  for button in buttons {
    tab.press_in(button, "enter")
    wait(1s)
    expect tab.count(css("main:focus, main :focus")) == 1
  }
}

test "no button drops the focus, from the invitation to the replay" {
  play(() => {
    host = joined("Ann")
    ann = host.open_tab("/races/{open_race(host)}")
    bo = joined("Bo").open_tab(ann.address())
    press_and_keep_focus(bo, ["Join the race", "Leave the race", "Join the race"])
    ann.press_in("Remove Bo", "enter")
    press_and_keep_focus(ann, ["Remove them"])
    for _ in 0..5 { press_and_keep_focus(ann, ["Add a bot"]) }
    press_and_keep_focus(ann, ["Take 5 coins", "Start the race"])
    for button in ["Walk two spaces", "Walk two spaces", "Walk two spaces", "Walk home", "Replay"] {
      wait(15s)
      press_and_keep_focus(ann, [button])
    }

    press_and_keep_focus(ann, ["Pause", "Step back", "Step forward"])
  })
}
