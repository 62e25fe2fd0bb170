// Expeditions, from the first leg to the last.
import tasks
import server/scenarios { kill, wait }
import ../share/rulebook { Loot, Pace }
import ./account { joined, signed_in }
import ./games { Standing }
import ./home { Record }
import ./main { play }
import ./party { Party, gather, lined_up, set_off, sight_of }
import ./rematch
import ./talk
import ./lobby
import ./turns

with scenarios

fn order(party: Party) -> Text { party.order().join(" ") }

fn coming_order(party: Party) -> Text {
  names = party.order()
  party.camp().order.map(seat => copy names[seat]).join(" ")
}

// These four are in the order of joining: Ann, Bo, Cy.
fn standings(party: Party) -> List<Standing> {
  by_seat = party.expedition().standings
  party.names.map(name => copy by_seat[party.seat_of(name)])
}

fn hoards(party: Party) -> List<Int> { standings(party).map(it => it.hoard) }
fn totals(party: Party) -> List<Int> { standings(party).map(it => it.total) }
fn limits(party: Party) -> List<Loot> { party.names.map(name => party.expedition(name).most_loot) }

// Each bite of the latest leg, as a name and a round.
fn bites(party: Party) -> List<(Text, Int)> {
  names = party.order()
  party.sight_for("Ann").frames.filter_map(frame => {
    if frame.happening is :bit(seat, _) { some((copy names[seat], frame.round)) } else { none }
  })
}

fn record(party: Party, name: Str) -> (Int, Int, Int) {
  Record { races, wins, coins, .. } = party.player(name).send(Server.home.record())
  (races, wins, coins)
}

// Of three legs, one is over. Ann packed 12 and was bitten, and Bo brought home 8 and Cy 5.
pub fn at_first_camp() -> Party {
  party = lined_up("Ann Bo Cy", [12, 8, 5], pace: :brisk, legs: 3)
  party.host().send(Server.talk.say(party.code, "Good luck"))
  party.walk_home()
  party
}

// The same in any order of turns. That's quicker to reach, so a simulation can try more.
fn at_first_camp_in_any_order() -> Party {
  party = set_off([12, 8, 5], pace: :brisk, legs: 3)
  party.walk_home()
  party
}

// Ann has brought home 6 more and Bo 4, and Cy has lost 9.
pub fn at_second_camp() -> Party {
  party = at_first_camp()
  party.pack([6, 4, 9])
  party.walk_home()
  party
}

// Cy plants on Bo in round 3, so the chest catches Bo instead.
pub fn run_last_leg(party: Party) {
  party.pack([3, 6, 7])
  party.walk(6)
  party.play([:plant(party.seat_of("Bo"))])
  party.walk_home()
}

test "when a leg ends the party camps, and the expedition isn't over" {
  play(() => {
    party = at_first_camp()
    (ann, code) = (party.player("Ann"), party.code)
    expect bites(party) == [("Ann", 3)]
    expect totals(party) == [0, 8, 5] and hoards(party) == [9, 13, 16]
    expect coming_order(party) == "Ann Cy Bo" and limits(party) == [6, 10, 12]
    expect party.pack_for("Ann", 7) fails e
      and e.message == "Your hoard allows 3 to 6 coins for this leg."
    for name in party.names { expect record(party, name) == (0, 0, 0) }
    expect ann.send(Server.rematch.enter(code, party.view().terms)) fails e
      and e.message == "This race isn't over yet."
    expect ann.send(Server.talk.heard(code)).map(it => it.text) == ["Good luck"]
  })
}

test "nobody joins, leaves or calls off an expedition at camp, and the host can't hurry it" {
  play(() => {
    party = at_first_camp()
    (code, stranger) = (party.code, joined("Di"))
    for call in [
      Server.lobby.leave(code),
      Server.lobby.call_off(code),
      Server.lobby.add_bot(code),
      Server.lobby.remove(code, party.view().party[1].id),
      Server.turns.start(code),
    ] {
      expect party.player("Ann").send(call) fails e and e.message == "The race has already started."
    }

    for call in [Server.lobby.join(code), Server.lobby.pack(code, 3, 2)] {
      expect stranger.send(call) fails e and e.message == "This race has set off without you."
    }
  })
}

test "each leg starts when the last has packed, and the highest total wins" {
  play(() => {
    party = at_first_camp()
    cloaks = party.view().party.map(it => (copy it.name, it.cloak))
    party.pack([6, 10])
    party.pack_for("Bo", 4)
    expect party.camp("Bo").my_loot == 4
      and party.view().party.map(it => it.is_packed) == [true, true, false]
    party.pack_for("Cy", 9)
    expect party.expedition().camp is none and order(party) == "Ann Cy Bo"
    expect party.pack_for("Cy", 3) fails e and e.message == "That leg has already started."
    party.walk_home()
    expect bites(party) == [("Cy", 3)]
    expect totals(party) == [6, 12, 5] and hoards(party) == [3, 9, 7]
    expect coming_order(party) == "Cy Ann Bo"
    expect party.pack_for("Ann", 4) fails e
      and e.message == "Your hoard only allows 3 coins for this leg."

    run_last_leg(party)
    expect party.sight_for("Ann").frames.any(it => it.happening == :bit(2, 7))
    expect standings(party) == [
      Standing { hoard: 0, hauls: [0, 6, 3], total: 9 },
      Standing { hoard: 3, hauls: [8, 4, 0], total: 12 },
      Standing { hoard: 0, hauls: [5, 0, 6], total: 11 },
    ]
    expect record(party, "Ann") == (1, 0, 9) and record(party, "Bo") == (1, 1, 12)
    expect party.view().party.all(it => cloaks.has((copy it.name, it.cloak)))
  })
}

test "equal totals keep their order from the leg before" {
  set_time_limit(2m)
  play(() => {
    party = lined_up("Di Cy Bo Ann", [11, 4, 10, 4], pace: :brisk, legs: 2)
    party.walk_home()
    expect bites(party) == [("Ann", 2), ("Cy", 3)] and coming_order(party) == "Cy Ann Di Bo"
    party.pack([3, 3, 3, 3])
    expect order(party) == "Cy Ann Di Bo"
  })
}

test "when everyone packs at once, one leg starts, with the loot that each was last allowed" {
  play(() => {
    party = at_first_camp_in_any_order()
    party.pack_for("Ann", 3)
    simulate(only: [], () => {
      replies = tasks.map_index(
        3,
        i => party.players[i].post_call(Server.lobby.pack(party.code, Loot(4 + i), 2)),
      )
      is_repacked = replies[0].status() == 200
      expect is_repacked or replies[0].contains("That leg has already started.")
      expect party.names.map(name => party.loot_of(name)) == [if is_repacked { 4 } else { 3 }, 5, 6]
      expect party.expedition().leg == 2 and hoards(party) == [9, 13, 16]
    })
  })
}

test "a move or a packing that was meant for one leg is refused in another" {
  play(() => {
    party = at_first_camp()
    (code, ann, bo) = (party.code, party.player("Ann"), party.player("Bo"))
    refusal = "That was meant for another leg. Look again."
    expect bo.send(Server.lobby.pack(code, 5, each(1, 3))) fails e and e.message == refusal
    expect ann.send(Server.turns.move(code, 1, :walk, 2)) fails e
      and e.message.contains("under way")
    party.pack([6, 4, 9])
    expect ann.send(Server.turns.move(code, 1, :walk, 1)) fails e and e.message == refusal
    expect sight_of(ann, code).turn == party.seat_of("Ann") and sight_of(ann, code).frames.size == 1

    party.walk_home()
    expect bo.send(Server.lobby.pack(code, 5, 2)) fails e and e.message == refusal
    expect party.camp("Bo").my_loot is none and not party.view().party.any(it => it.is_packed)
  })
}

test "each earlier leg is open to its players, in its own order, and the present one isn't" {
  play(() => {
    party = at_second_camp()
    party.pack([3, 6, 7])
    (code, cy) = (party.code, party.player("Cy"))
    replays = [1, 2].map(leg => cy.send(Server.games.earlier_leg(code, leg)))
    expect replays.map(it => it.party.map(one => copy one.name).join(" "))
      == ["Ann Bo Cy", "Ann Cy Bo"]
    expect replays.map(it => it.sight.seat) == [2, 1]
    expect replays.map(it => it.sight.frames[0].pieces.map(piece => piece.coins else 0))
      == [[12, 8, 5], [6, 9, 4]]
    for leg in [-1, 0, 3, 4] {
      expect cy.send(Server.games.earlier_leg(code, leg)) fails e and e.kind is :not_found
    }

    expect signed_in("admin").send(Server.games.earlier_leg(code, 1)) fails e
      and e.kind is :forbidden
  })
}

// ## The camp's clock

test "a camp allows one turn's time, but at least two minutes" {
  (pace, camp_time) = each((Pace.brisk, 2m), (Pace.steady, 2m), (Pace.leisurely, 24h))
  play(() => {
    party = set_off([5, 6, 7], pace: pace, legs: 2)
    party.walk_home()
    wait(camp_time - 1s)
    expect party.expedition().camp is not none
    wait(2s)
    expect party.expedition().camp is none and party.expedition().leg == 2
  })
}

test "the clock outlasts a restart, and then draws the loot of whoever hasn't packed" {
  play(() => {
    party = at_first_camp()
    due = party.camp().due
    party.pack_for("Bo", 4)
    party.pack_for("Cy", 9)
    wait(1m)
    kill()
    scenarios.start([])
    expect party.camp().due == due
    wait(due - Clock.now() + 1s)
    expect party.names.map(name => party.expedition(name).was_my_loot_drawn) == [true, false, false]
    expect 3 <= party.loot_of("Ann") <= 6 and party.loot_of("Bo") == 4 and party.loot_of("Cy") == 9
    for other in party.players[1..] {
      expect sight_of(other, party.code).frames[0].pieces[0].coins is none
    }

    expect party.view().turn_due is some(turn_due) and turn_due >= due + 30s
    party.walk_home()
    party.pack([3, 3, 3])
    expect not party.expedition().was_my_loot_drawn
  })
}

test "an outage costs only the camp that was waiting" {
  play(() => {
    party = at_first_camp()
    kill()
    wait(1h)
    scenarios.start([])
    wait(25s)
    expect party.expedition().leg == 2 and party.sight_for("Ann").frames.size == 1
  })
}

test "a packing that arrives as the clock runs out is either carried or refused" {
  lateness = Duration.from_ms(each(-20, -1, 0, 1, 20, 1000))
  play(() => {
    party = at_first_camp()
    party.pack([6, 4])
    wait(party.camp().due - Clock.now() + lateness)
    reply = party.player("Cy").post_call(Server.lobby.pack(party.code, 12, 2))
    wait(5s)
    expect party.expedition().leg == 2
      and party.expedition("Cy").was_my_loot_drawn == (reply.status() != 200)
    if reply.status() == 200 {
      expect party.loot_of("Cy") == 12
    } else {
      expect lateness >= 0s and reply.contains("That leg has already started.")
    }
  })
}

test "the next leg starts once, even if the server crashes or its disk fails" {
  play(() => {
    party = at_first_camp_in_any_order()
    party.pack([6, 4])
    packing = Server.lobby.pack(party.code, 9, 2)
    same_call = party.player("Cy").with_header("idempotency-key", "last-to-pack")
    _ = simulate(() => same_call.post_call(packing))
    same_call.send(packing)
    expect party.names.map(name => party.loot_of(name)) == [6, 4, 9]
      and hoards(party) == [9, 13, 16]
  })
}

test "bots pack at once, and six legs that nobody attends leave every hoard in credit" {
  set_time_limit(2m)
  play(() => {
    party = gather([12], pace: :brisk, legs: 6)
    for _ in 0..5 { party.player("Ann").send(Server.lobby.add_bot(party.code)) }
    party.start()
    while party.expedition().camp is none { wait(20s) }
    expect party.view().party.all(it => it.is_packed == it.is_bot)
    party.pack([12])
    expect party.expedition().camp is none
    for _ in 0..20 { wait(2m) }
    expect party.expedition().standings.all(it => it.hauls.size == 6 and it.hoard >= 0)
    expect record(party, "Ann").0 == 1 and record(party, "Ann").2 == totals(party)[0]
  })
}
