import server/access_test { Customer }
import server/scenarios { TestClient, anonymous, checkpoint, wait }
import server/two_worlds
import ../share/rulebook { LegCount, Terms }
import ./account { joined, mailed_code, signed_in }
import ./lobby
import ./main { play }
import ./party { Party, gather, open_race, set_off, sight_of, walk_in_round }
import ./people { invited }
import ./turns
import ./talk
import ./rematch
import ./reset
import ./games

// This fails if a user can see or change what's another's, or use what's only for staff. It finds
// each export by itself.
test "each route keeps users apart" with scenarios {
  set_time_limit(5m)
  access_test.run(play, set_up_users, [
    :shared("/_calls/account/join"),
    :shared("/_calls/reset/*"),
    // A race's code is its invitation. The tests below cover what it doesn't give away.
    :shared_input("/_calls/games/one /_calls/lobby/join", "code"),
  ])
}

// The test above lets a `:shared` route send anything. This one plays a scene twice, changing only
// a secret, and fails if any route then sends an outsider something different.
test "only staff can tell what a member's email address is" with scenarios {
  set_time_limit(5m)
  two_worlds.run(play, worlds => {
    (admin, (bo, _)) = (signed_in("admin"), invited("bo"))
    _ = open_and_pack(bo)
    _ = worlds.secretly_either(
      owner: admin,
      outsiders: [copy bo, anonymous()],
      () => admin.post_call(Server.people.invite("Ann", "ann@example.com", :member)),
      () => admin.post_call(Server.people.invite("Ann", "amy@example.com", :member)),
    )
    make_unguessable_calls([bo])
  })
}

test "nobody can tell how much loot another has packed, not even the host or an admin"
    with scenarios {
  set_time_limit(5m)
  two_worlds.run(play, worlds => {
    (admin, bo, cy) = (signed_in("admin"), joined("bo"), joined("cy"))
    code = open_and_pack(admin)
    bo.send(Server.lobby.join(code))
    _ = worlds.secretly_either(
      owner: bo,
      outsiders: [copy admin, copy cy],
      () => bo.post_call(Server.lobby.pack(code, 4)),
      () => bo.post_call(Server.lobby.pack(code, 9)),
    )
    join_and_leave(cy, code)
    make_unguessable_calls([admin, cy])
  })
}

// Bo is never the richest, so the chest does the same in both worlds. It bites Ann and then Di. The
// third in the order ends up with a coin and a neighbor, so the race waits for them.
test "a pack's total stays hidden through plants, a bite and the first arrivals" with scenarios {
  set_time_limit(5m)
  two_worlds.run(play, worlds => {
    party = gather([12, 3, 9, 10], pace: :leisurely)
    Party { code, players, .. } = party
    _ = worlds.secretly_either(
      owner: players[1],
      outsiders: [copy players[0], copy players[2]],
      () => players[1].post_call(Server.lobby.pack(code, 4)),
      () => players[1].post_call(Server.lobby.pack(code, 6)),
    )
    party.start()
    party.walk(8)
    for name in party.order() {
      party.play([if name == "Bo" { :plant(party.seat_of("Ann")) } else { :walk }])
    }

    for name in party.order()[..2] {
      party.play([if name == "Ann" or name == "Cy" { :plant(2) } else { :walk }])
    }

    make_unguessable_calls([copy players[0], copy players[2]])
  })
}

// Ann is the richest in both worlds, so the chest catches her after the third round.
test "only the victim can tell how much the chest ate" with scenarios {
  set_time_limit(5m)
  two_worlds.run(play, worlds => {
    party = gather([11, 3, 9], pace: :leisurely)
    Party { code, players, .. } = party
    _ = worlds.secretly_either(
      owner: players[0],
      outsiders: players[1..],
      () => players[0].post_call(Server.lobby.pack(code, 10)),
      () => players[0].post_call(Server.lobby.pack(code, 12)),
    )
    party.start()
    party.walk(9)
    bite = sight_of(players[1], code).frames.last()?.happening
    expect bite == :bit(party.seat_of("Ann"), none)
    make_unguessable_calls(players[1..])
  })
}

test "a bystander can't tell who got a coin" with scenarios {
  set_time_limit(5m)
  two_worlds.run(play, worlds => {
    party = set_off([6, 6, 6, 6], pace: :leisurely)
    (code, giver, bystander) = (party.code, party.in_seat(0), party.in_seat(1))
    _ = worlds.secretly_either(
      owner: giver,
      outsiders: [copy bystander],
      () => giver.post_call(Server.turns.move(code, 1, :plant(2))),
      () => giver.post_call(Server.turns.move(code, 1, :plant(3))),
    )
    make_unguessable_calls([bystander])
  })
}

// The last of the four is bitten in round 2, and then gets a coin in just one of the worlds.
test "nor can they from whether a bitten traveler's turn plays itself" with scenarios {
  set_time_limit(5m)
  two_worlds.run(play, worlds => {
    party = set_off([6, 6, 6, 6], pace: :leisurely)
    (code, giver, bystander) = (party.code, party.in_seat(0), party.in_seat(1))
    party.walk(8)
    expect party.sight_in_seat(0).frames.last()?.happening == :bit(3, none)
    _ = worlds.secretly_either(
      owner: giver,
      outsiders: [copy bystander],
      () => giver.post_call(Server.turns.move(code, 3, :plant(2))),
      () => giver.post_call(Server.turns.move(code, 3, :plant(3))),
    )
    party.play([:walk, :walk])
    make_unguessable_calls([bystander])
  })
}

test "at camp, nobody can tell what another has packed" with scenarios {
  set_time_limit(5m)
  two_worlds.run(play, worlds => {
    party = camping()
    pack_secretly(edit worlds, party)
    party.pack([6])
    make_unguessable_calls(party.players[..2])
  })
}

// The chest takes the same path for two rounds, whether it's after Cy or Ann.
test "nor can they from the leg that it starts, its standings or a replay" with scenarios {
  set_time_limit(5m)
  two_worlds.run(play, worlds => {
    party = camping()
    party.pack([6, 4])
    pack_secretly(edit worlds, party)
    party.walk(6)
    _ = party.player("Ann").send(Server.games.earlier_leg(party.code, 1))
    make_unguessable_calls(party.players[..2])
  })
}

fn camping() -> Party {
  party = gather([12, 8, 5], pace: :leisurely, legs: 3)
  party.host().send(Server.talk.say(party.code, "Good luck"))
  party.start()
  party.walk_home()
  party
}

fn pack_secretly(edit worlds: two_worlds.Worlds, party: Party) {
  cy = party.player("Cy")
  _ = worlds.secretly_either(
    owner: cy,
    outsiders: party.players[..2],
    () => cy.post_call(Server.lobby.pack(party.code, 3, 2)),
    () => cy.post_call(Server.lobby.pack(party.code, 12, 2)),
  )
}

// two_worlds can't make up working arguments for these, so each outsider makes them in the scene.
// That takes minutes, so a scene's own race needs a slow clock, or it would end and open its packs.
// Setting a password signs its owner out, so they use the link that's mailed to someone else.
fn make_unguessable_calls(outsiders: [TestClient]) {
  code = open_race(joined("pal"))
  for i, outsider in outsiders {
    join_and_leave(outsider, code)
    _ = outsider.send(Server.rematch.enter(race_a_bot(outsider, 4), Terms {
      road_length: 7,
      pace: :brisk,
    }))

    _ = outsider.send(Server.games.earlier_leg(reach_second_leg(outsider), 1))
    (name, since) = ("guest{i}", checkpoint())
    signed_in("admin").send(Server.people.invite(name, "{name}@example.com", :member))
    outsider.send(Server.reset.set_password(mailed_code(name, since), "a-password"))
  }
}

fn open_and_pack(host: TestClient) -> Text {
  code = open_race(host, pace: :leisurely)
  host.send(Server.lobby.pack(code, 5))
  code
}

// The race is over after four rounds.
fn race_a_bot(host: TestClient, rounds: Int) -> Text {
  code = open_and_pack(host)
  host.send(Server.lobby.add_bot(code))
  host.send(Server.turns.start(code))
  for round in 1..=rounds {
    wait(5s)
    walk_in_round(host, code, round)
  }

  wait(5s)
  code
}

fn reach_second_leg(host: TestClient) -> Text {
  code = open_race(host, pace: :leisurely, legs: 2)
  host.send(Server.lobby.pack(code, 5))
  for _ in 0..2 { host.send(Server.lobby.add_bot(code)) }
  host.send(Server.turns.start(code))
  for round in 1..=4 {
    wait(7s)
    walk_in_round(host, code, round)
  }

  wait(7s)
  host.send(Server.lobby.pack(code, 5, 2))
  code
}

fn join_and_leave(player: TestClient, code: Str) {
  player.send(Server.lobby.join(code))
  player.send(Server.lobby.leave(code))
}

// List what a lower role may use after `except`, so that a route that's added later is refused too.
const only_for_admins = """
  /_calls/people/* except /_calls/people/list /_calls/people/invite /_calls/people/withdraw
  /_calls/people/set_disabled
  """

// This is called for each of two users, on one server. If the test can't make an export work, it
// prints a line to add here, and a release waits for that.
fn set_up_users(name: Str) -> Customer {
  (user, signed_out, admin) = (joined(name), joined("old-{name}"), signed_in("admin"))
  expect signed_out.post("/_calls/sign_out", "").status() == 204
  ((clerk, _), (leaver, leaver_id)) =
    (invited("clerk-{name}", :staff), invited("left-{name}", :staff))
  user.send(Server.talk.say(open_and_pack(user), "This is {name}."))
  for legs in [none, some(LegCount(2))] {
    terms = Terms { road_length: 7, pace: :brisk, legs }
    _ = user.send(Server.rematch.enter(race_a_bot(user, 4), terms))
  }

  _ = user.send(Server.games.earlier_leg(reach_second_leg(user), 1))
  _ = race_a_bot(user, 1)
  join_and_leave(user, open_race(joined("pal-{name}")))
  Customer {
    people: [user],
    staff: [copy admin, copy clerk],  // They may see every user's data.
    staff_only: ["/_calls/people/*"],
    refused: [(signed_out, "/_calls/account/my_name"), (clerk, only_for_admins)],
    leavers: [(leaver, admin.new_call(Server.people.set_disabled(leaver_id, true)))],
  }
}
