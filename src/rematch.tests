import tasks
import test_tabs { css }
import server/scenarios { wait }
import ./account { joined }
import ./lobby { remove_by_name, removed }
import ./main { play }
import ./party { gather, set_off, view_of }

with scenarios

const short_road = Terms { road_length: 7, pace: :brisk }

test "a rematch keeps the bots, and the other players are offered a seat" with test_tabs {
  play(() => {
    party = gather([5, 6], pace: :brisk)
    party.host().send(Server.lobby.add_bot(party.code))
    party.start()
    wait(10m)
    (ann, bo) = (party.tab_for("Ann"), party.tab_for("Bo"))
    bo.click("Race again")
    bo.type("Road length", "11")
    bo.click("Open the race")
    wait(2s)
    ann.click("Join Bo's rematch")
    expect ann.address() == bo.address()
    expect ann.is_visible("11 spaces to home · 30 seconds a turn")
    expect ann.texts(css(".party li > div")) == ["Bo", "Juniper (bot)", "Ann (you)"]
  })
}

test "the form for a rematch suggests the last road, but only for the same kind of race"
    with test_tabs {
  play(() => {
    party = set_off([5, 6, 7], 9, legs: 2)
    party.walk_home()
    party.pack([5, 6, 7])
    party.walk_home()
    ann = party.tab_for("Ann")
    ann.click("Race again")
    expect ann.texts(css("dialog output")) == ["9 spaces"]
    ann.type("Kind of race", "1")
    expect ann.texts(css("dialog output")) == ["13 spaces"]
    ann.type("Kind of race", "4")
    expect ann.texts(css("dialog output")) == ["9 spaces"]
  })
}

test "players who all ask for a rematch at once end up in the same one" {
  play(() => {
    party = set_off([5, 6, 7])
    party.walk_home()
    simulate(only: [], () => {
      codes =
        tasks.map_index(3, i => party.players[i].send(Server.rematch.enter(party.code, short_road)))
      expect Set.of(codes).size == 1 and view_of(party.host(), codes[0]).party.size == 3
    })
  })
}

test "a full rematch's host can remove someone to make room" {
  play(() => {
    party = set_off([5, 6])
    party.walk_home()
    [ann, bo] = party.players else never
    entering = Server.rematch.enter(party.code, short_road)
    code = ann.send(entering)
    for name in ["Cy", "Di", "Ed", "Flo", "Gus"] { joined(name).send(Server.lobby.join(code)) }
    expect bo.send(entering) fails e and e.message == "This race is full."
    remove_by_name(ann, code, "Gus")
    expect bo.send(entering) == code
  })
}

test "only a finished race's players get a rematch, and one that's called off can be replaced" {
  play(() => {
    party = set_off([5, 6])
    (player, entering) = (party.host(), Server.rematch.enter(party.code, short_road))
    expect player.send(entering) fails e and e.message == "This race isn't over yet."
    party.walk_home()
    first = player.send(entering)
    expect joined("Cy").send(entering) fails e and e.kind is :forbidden
    player.send(Server.lobby.call_off(first))
    expect player.send(entering) != first
  })
}

test "someone who is removed from a rematch can't get back in from the finished race"
    with test_tabs {
  play(() => {
    party = set_off([5, 6, 7])
    party.walk_home()
    [ann, bo, cy] = party.players else never
    entering = Server.rematch.enter(party.code, short_road)
    code = ann.send(entering)
    _ = bo.send(entering)
    remove_by_name(ann, code, "Bo")

    tab = party.tab_for("Bo")
    tab.click("Join Ann's rematch")
    expect tab.is_visible(removed) and tab.address() == "/races/{party.code}"
    tab.click("Replay")
    expect tab.is_visible("Pause")
    expect cy.send(entering) == code
    expect view_of(ann, code).party.map(it => it.name) == ["Ann", "Cy"]
  })
}
