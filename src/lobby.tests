import tasks
import test_tabs { css }
import server/scenarios { TestClient, anonymous, kill, start, wait }
import ./account { joined }
import ./home
import ./main { play }
import ./party { Party, gather, names_in, open_race, view_of }
import ./talk
import ./turns

with scenarios

test "a race is opened once, even if the call is sent again after the server is killed" {
  play(() => {
    ann = joined("Ann")
    same_call = ann.with_header("idempotency-key", "k1")
    code = open_race(same_call)
    kill()
    start([])
    expect open_race(same_call) == code
    expect ann.send(Server.home.open_races()).map(race => race.code) == [code]
    expect open_race(anonymous()) fails e and e.kind is :signed_out
  })
}

test "one person can't fill the server with races" {
  with_expeditions = each(false, true)
  play(() => {
    ann = joined("Ann")
    for _ in 0..20 {
      _ = if with_expeditions { open_race(ann, pace: :brisk, legs: 6) } else { open_race(ann) }
    }

    expect open_race(ann) fails e and e.message.contains("too many races")
    expect open_race(ann, pace: :brisk, legs: 2) fails e and e.message.contains("too many races")
    _ = open_race(joined("Bo"))
  })
}

test "a friend with the code joins once, and everyone sees that they've packed but not what" {
  play(() => {
    (ann, bo) = (joined("Ann"), joined("Bo"))
    code = open_race(ann)
    expect view_of(bo, code).scene == :invitation
    expect bo.send(Server.lobby.pack(code, 5)) fails e and e.message == "You aren't in this race."
    for _ in 0..2 { bo.send(Server.lobby.join(code)) }
    for loot in [5, 9] { bo.send(Server.lobby.pack(code, loot)) }
    expect view_of(bo, code).scene == :lobby(9) and view_of(ann, code).scene == :lobby(none)
    expect view_of(ann, code).party.map(it => it.is_packed) == [false, true]
    expect bo.send(Server.lobby.join("NOSUCH")) fails e and e.kind is :not_found
  })
}

test "loot and roads outside the limits are refused" {
  play(() => {
    ann = joined("Ann")
    packing = "\{\"code\":\"{open_race(ann)}\",\"loot\":{each(2, 13)}}"
    expect ann.post("/_calls/lobby/pack", packing).contains("Take from 3 to 12 coins.")
    opening = `{"terms":{"road_length":` + each("5", "12", "27") + `,"pace":"brisk"}}`
    expect ann.post("/_calls/lobby/open", opening).contains("odd number of spaces, from 7 to 25.")
  })
}

test "seven people rush for five seats, and exactly five get one" {
  play(() => {
    ann = joined("Ann")
    code = open_race(ann)
    friends = ["Bo", "Cy", "Di", "Ed", "Flo", "Gus", "Hal"].map(name => joined(name))
    simulate(only: [], () => {
      replies = tasks.map_index(friends.size, i => friends[i].post_call(Server.lobby.join(code)))
      expect replies.count(reply => reply.contains("This race is full.")) == 2
    })

    expect view_of(ann, code).party.map(it => it.cloak) == rulebook.Cloak.all
  })
}

test "someone who leaves takes their loot with them" {
  play(() => {
    (ann, bo) = (joined("Ann"), joined("Bo"))
    code = open_race(ann)
    bo.send(Server.lobby.join(code))
    bo.send(Server.lobby.pack(code, 5))
    removal = Server.lobby.remove(code, view_of(ann, code).party[1].id)
    bo.send(Server.lobby.leave(code))
    expect names_in(ann, code) == ["Ann"]

    // A removal from a screen that's out of date doesn't hit whoever has the place now.
    bo.send(Server.lobby.join(code))
    ann.send(removal)
    expect view_of(bo, code).scene == :lobby(none)
  })
}

test "only the host removes people or calls the race off, and they can't just leave" {
  play(() => {
    (ann, bo) = (joined("Ann"), joined("Bo"))
    code = open_race(ann)
    bo.send(Server.lobby.join(code))
    removal = Server.lobby.remove(code, view_of(bo, code).party[0].id)
    expect bo.send(removal) fails e and e.message == "Only the host can do that."
    expect bo.send(Server.lobby.call_off(code)) fails e and e.kind is :forbidden
    expect ann.send(removal) fails e and e.message.contains("can't leave")
    expect ann.send(Server.lobby.leave(code)) fails e and e.message.contains("can't leave")
    ann.send(Server.lobby.call_off(code))
    expect view_of(bo, code) fails e and e.message.contains("called off")
  })
}

// ## Removals

pub const removed = "The host has removed you from this race."

pub fn remove_by_name(host: TestClient, code: Str, name: Str) {
  companion = view_of(host, code).party.first_where(it => it.name == name) else never
  host.send(Server.lobby.remove(code, companion.id))
}

test "the host confirms a removal, which then lasts through a restart and the start"
    with test_tabs {
  play(() => {
    (ann, bo, cy) = (joined("Ann"), joined("Bo"), joined("Cy"))
    code = open_race(ann)
    for guest in [copy bo, copy cy] { guest.send(Server.lobby.join(code)) }
    for packer in [copy ann, copy cy] { packer.send(Server.lobby.pack(code, 5)) }
    (ann_tab, bo_tab) = (ann.open_tab("/races/{code}"), bo.open_tab("/races/{code}"))
    ann_tab.click("Remove Bo")
    expect names_in(ann, code) == ["Ann", "Bo", "Cy"]
    ann_tab.click("Keep them")
    wait(2s)
    expect names_in(bo, code) == ["Ann", "Bo", "Cy"]
    ann_tab.click("Remove Bo")
    ann_tab.click("Remove them")
    wait(2s)
    expect bo_tab.texts(css("h1")) == [removed]

    kill()
    start([])
    expect_to_be_shut_out(bo, code)
    ann.send(Server.turns.start(code))
    expect names_in(ann, code).sorted() == ["Ann", "Cy"]
    expect_to_be_shut_out(bo, code)

    another = open_race(ann)
    bo.send(Server.lobby.join(another))
    expect names_in(bo, another) == ["Ann", "Bo"]
  })
}

fn expect_to_be_shut_out(player: TestClient, code: Str) {
  tab = player.open_tab("/races/{code}")
  expect tab.texts(css("h1")) == [removed]
  tab.click("Go to your races")
  tab.type("Their code", code)
  tab.click("Join the race")
  expect tab.is_visible(removed) and tab.count(css(".race")) == 0
  tab.close()

  expect player.send(Server.lobby.pack(code, 5)) fails e and e.message == removed
  expect player.send(Server.talk.heard(code)) fails e and e.message == removed
  expect player.send(Server.talk.say(code, "Hi")) fails e and e.message == removed
}

test "someone who leaves by choice may come back, and a bot is removed with no question"
    with test_tabs {
  play(() => {
    Party { code, players, .. } = gather([5, 6])
    (ann, bo) = (players[0].open_tab("/races/{code}"), players[1].open_tab("/races/{code}"))
    bo.click("Leave the race")
    bo.reload()
    bo.click("Join the race")
    expect view_of(players[1], code).scene == :lobby(none)

    wait(2s)
    ann.click("Add a bot")
    ann.click("Remove Nettle")
    expect names_in(players[0], code) == ["Ann", "Bo"]
    ann.click("Add a bot")
    expect names_in(players[0], code) == ["Ann", "Bo", "Nettle"]
  })
}

test "a player who keeps joining as they're removed ends up with no seat" {
  play(() => {
    Party { code, players, .. } = gather([5, 6])
    removal = Server.lobby.remove(code, view_of(players[0], code).party[1].id)
    simulate(only: [], () => {
      _ = tasks.map_index(3, i => {
        if i == 1 {
          players[0].post_call(removal)
        } else {
          players[1].post_call(Server.lobby.join(code))
        }
      })

      expect names_in(players[0], code) == ["Ann"]
    })
  })
}

// ## Expeditions

test "an expedition has two to six legs" {
  legs = each(0, 1, 2, 6, 7)
  play(() => {
    opening = `{"terms":{"road_length":7,"pace":"brisk","legs":` + "{legs}}}"
    reply = joined("Ann").post("/_calls/lobby/open", opening)
    expect (reply.status() == 200) == (legs is 2 | 6)
    expect reply.status() == 200 or reply.contains("An expedition has 2 to 6 legs.")
  })
}

test "a single race is the default, and an expedition suggests a road of 7 unless one was set"
    with test_tabs {
  play(() => {
    tab = joined("Ann").open_tab("/")
    expect tab.is_visible("Open the race") and tab.is_visible("13 spaces")
    tab.type("Kind of race", "3")
    expect tab.is_visible("7 spaces")
    tab.type("Kind of race", "1")
    expect tab.is_visible("13 spaces")
    tab.type("Road length", "9")
    tab.type("Kind of race", "6")
    tab.click("Open the expedition")
    expect tab.texts(css("h1")) == ["Ann's expedition"]
    expect tab.is_visible("Leg 1 of 6 · 9 spaces to home · 2 minutes a turn")
  })
}

test "an expedition gathers as a race does, but with hoards, and waits for a third traveler"
    with test_tabs {
  play(() => {
    host = joined("Ann")
    code = open_race(host, pace: :brisk, legs: 2)
    (ann, bo) = (host.open_tab("/races/{code}"), joined("Bo").open_tab("/races/{code}"))
    expect bo.has_text(css("main"), "This is an expedition of 2 legs")
    bo.click("Join the expedition")
    expect view_of(host, code).expedition?.standings.map(it => it.hoard) == [14, 14]
    expect host.send(Server.lobby.pack(code, 12)) fails e
      and e.message == "Your hoard allows 3 to 11 coins for this leg."
    for tab in [copy ann, copy bo] {
      expect tab.texts(css(".coins button")).join(" ") == "3 4 5 6 7 8 9 10 11"
      tab.click("Take 11 coins")
    }

    wait(2s)
    expect host.send(Server.turns.start(code)) fails e
      and e.message == "An expedition needs three travelers."
    expect ann.is_disabled("Start the expedition") and ann.has_text(css("main"), "needs three")
    ann.click("Add a bot")
    ann.click("Start the expedition")
    expect ann.is_visible("Your pack: 11 coins")
  })
}
