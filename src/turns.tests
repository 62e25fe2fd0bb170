import tasks
import server/scenarios { kill, wait }
import ../share/rulebook { Pace }
import ./account { joined, signed_in }
import ./main { play }
import ./party { Party, gather, people_named, set_off, sight_of, view_of, walk_in_round }

with scenarios

// The totals that the player in this seat is shown.
fn packs(party: Party, seat: Int) -> List<Int?> {
  frames = party.sight_in_seat(seat).frames
  frames[frames.size - 1].pieces.map(piece => piece.coins)
}

test "only the host starts a race, once there's a rival and everyone has packed" {
  play(() => {
    Party { code, players, .. } = gather([5])
    bo = joined("Bo")
    starting = Server.turns.start(code)
    expect players[0].send(starting) fails e and e.message == "You need someone to race against."
    bo.send(Server.lobby.join(code))
    expect players[0].send(starting) fails e and e.message == "Bo hasn't packed yet."
    bo.send(Server.lobby.pack(code, 6))
    expect bo.send(starting) fails e and e.message == "Only the host can do that."
    players[0].send(starting)
    expect players[0].send(starting) fails e and e.message == "The race has already started."
  })
}

test "once a race has started its party and loot are fixed, and outsiders see nothing" {
  play(() => {
    party = set_off([5, 6])
    (code, ann) = (party.code, party.host())
    removal = Server.lobby.remove(code, view_of(ann, code).party[party.seat_of("Bo")].id)
    for call in [
      Server.lobby.pack(code, 3),
      Server.lobby.leave(code),
      Server.lobby.call_off(code),
      removal,
    ] {
      expect ann.send(call) fails e and e.message == "The race has already started."
    }

    admin = signed_in("admin")
    expect admin.send(Server.lobby.join(code)) fails e and e.message.contains("without you")
    expect admin.send(Server.turns.move(code, 1, :walk)) fails e and e.kind is :forbidden
    expect view_of(admin, code) fails e and e.kind is :forbidden
  })
}

test "a planted coin changes two packs, and each player sees only their own" {
  play(() => {
    party = set_off([6, 6, 6])
    party.play([:plant(2)])
    expect packs(party, 0) == [some(5), none, none]
    expect packs(party, 1) == [none, some(6), none]
    expect packs(party, 2) == [none, none, some(7)]
  })
}

test "a move that's out of turn, out of date or against the rules is refused, with the reason" {
  play(() => {
    party = set_off([3, 3], 25)
    (code, first, second) = (party.code, party.in_seat(0), party.in_seat(1))
    expect second.send(Server.turns.move(code, 1, :walk)) fails e
      and e.message == "It isn't your turn."
    expect first.send(Server.turns.move(code, 1, :plant(0))) fails e
      and e.message.contains("yourself")
    expect first.send(Server.turns.move(code, 1, :plant(9))) fails e
      and e.message.contains("nearby")
    for _ in 0..3 { party.play([:plant(1), :walk]) }
    expect first.send(Server.turns.move(code, 3, :walk)) fails e and e.message.contains("is over")
    expect first.send(Server.turns.move(code, 4, :plant(1))) fails e
      and e.message.contains("is empty")
    party.walk_home()
    expect first.send(Server.turns.move(code, 14, :walk)) fails e
      and e.message.contains("under way")
  })
}

test "of several moves that are sent at once, each player's turn takes one" {
  play(() => {
    party = set_off([6, 6])
    movers = [party.in_seat(0), party.in_seat(1)]
    simulate(only: [], () => {
      replies = tasks.map_index(6, i => {
        movers[i % 2].post_call(Server.turns.move(party.code, 1, :plant(1 - i % 2)))
      })

      taken = replies.count(reply => reply.status() == 200)
      expect (taken, packs(party, 0)[0]) is (1, some(5)) | (2, some(6))
    })
  })
}

test "a coin is planted once, even if the server crashes or its disk fails" {
  play(() => {
    party = set_off([6, 6])
    planting = Server.turns.move(party.code, 1, :plant(1))
    same_call = party.in_seat(0).with_header("idempotency-key", "first-move")
    _ = simulate(() => same_call.post_call(planting))
    same_call.send(planting)
    expect packs(party, 0) == [some(5), none] and packs(party, 1) == [none, some(7)]
  })
}

test "a player whose time runs out walks, and the next gets their whole time" {
  (label, turn_time) = each(("30 seconds", 30s), ("2 minutes", 2m), ("1 day", 24h))
  pace = Pace.all.first_where(it => it.label == label) else never
  play(() => {
    party = set_off([6, 6], pace: pace)
    wait(turn_time - 1s)
    expect party.sight_in_seat(0).turn == 0
    wait(2s)
    expect party.sight_in_seat(0).frames.last()?.happening == :walked(0)
    expect party.in_seat(0).send(Server.turns.move(party.code, 1, :plant(1))) fails e
      and e.message == "It isn't your turn."
    wait(turn_time - 2s)
    expect party.sight_in_seat(0).turn == 1
    wait(turn_time * 10)
    expect party.sight_in_seat(0).turn is none
  })
}

test "a move that arrives as its time runs out is either made or refused, and costs one turn" {
  lateness = Duration.from_ms(each(-20, -1, 0, 1, 20, 1000))
  play(() => {
    party = set_off([6, 6], pace: :brisk)
    (code, first) = (party.code, party.in_seat(0))
    wait((view_of(first, code).turn_due else never) - Clock.now() + lateness)
    reply = first.post_call(Server.turns.move(code, 1, :plant(1)))
    wait(5s)
    happenings = party.sight_in_seat(0).frames.map(it => it.happening)
    if reply.status() == 200 {
      expect happenings == [:set_off, :planted(0, 1)]
    } else {
      expect lateness >= 0s and reply.contains("It isn't your turn.")
      expect happenings == [:set_off, :walked(0)]
    }
  })
}

test "a player who packs again as the race starts carries the loot that was last accepted" {
  play(() => {
    Party { code, players, .. } = gather([5, 6])
    simulate(only: [], () => {
      replies = tasks.map_index(2, i => {
        players[i].post_call(
          if i == 0 { Server.turns.start(code) } else { Server.lobby.pack(code, 9) }
        )
      })

      is_repacked = replies[1].status() == 200
      expect is_repacked or replies[1].contains("The race has already started.")
      sight = sight_of(players[1], code)
      expect sight.frames[0].pieces[sight.seat].coins == if is_repacked { 9 } else { 6 }
    })
  })
}

test "an outage costs only the turn that was waiting" {
  play(() => {
    party = set_off([6, 6, 6], pace: :brisk)
    party.play([:plant(1)])
    kill()
    wait(1h)
    scenarios.start([])
    wait(5s)
    expect party.sight_in_seat(0).frames.map(it => it.happening)
      == [:set_off, :planted(0, 1), :walked(1)]
  })
}

test "only the host adds bots, and they take their own turns" {
  play(() => {
    Party { code, players, .. } = gather([5, 6], pace: :leisurely)
    (ann, adding) = (players[0], Server.lobby.add_bot(code))
    expect players[1].send(adding) fails e and e.message == "Only the host can do that."
    players[1].send(Server.lobby.leave(code))
    for _ in 0..5 { ann.send(adding) }
    expect ann.send(adding) fails e and e.message == "This race is full."

    ann.send(Server.turns.start(code))
    for round in 1..=4 {
      wait(11s)
      walk_in_round(ann, code, round)
    }

    wait(1m)
    expect sight_of(ann, code).turn is none
  })
}

test "the turn order is drawn afresh, and finished races don't count against a host's limit" {
  play(() => {
    people = people_named(["Ann", "Bo"])
    var first_movers = Set<Text>()
    for _ in 0..21 {
      party = set_off([5, 6], people: people)
      first_movers.add(party.order()[0])
      party.walk_home()
    }

    expect first_movers.size == 2
  })
}
