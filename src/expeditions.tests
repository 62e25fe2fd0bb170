// Expeditions, from the first leg to the last.
import tasks
import server/scenarios { TestClient, kill, wait }
import ../share/rulebook { LegCount, Loot, Move, Pace, RoadLength }
import ./account { UserName, joined_as, signed_in }
import ./games { Account, Camp, Expedition, GameView }
import ./home
import ./lobby { open_expedition, view_of }
import ./main { play }
import ./rematch
import ./talk
import ./turns { seated, sight_of }

with scenarios

const friends: [Str] = ["Ann", "Bo", "Cy", "Di", "Ed", "Flo"]

// The players are Ann, Bo, Cy and so on, and so is each list that its methods take or give.
pub data Trip { code: Text, players: List<TestClient> }

pub fn gathered(
  legs: LegCount,
  loots: [Loot],
  pace: Pace = :brisk,
  road_length: RoadLength = 7,
  batch: Int = 0,
) -> Trip {
  players =
    friends[..loots.size].map(name => joined_as("{name.lower_ascii()}{batch}", UserName(name)))
  code = open_expedition(players[0], legs, pace, road_length)
  for player in players { player.send(Server.lobby.join(code)) }
  players[0].send(Server.talk.say(code, "Good luck"))
  trip = Trip { code, players }
  trip.pack(loots)
  trip
}

// The first order is drawn at random, so this tries new parties until one is drawn as asked.
pub fn embarked(legs: LegCount, loots: [Loot], order: Str = "Ann Bo Cy") -> Trip {
  var batch = 0
  loop {
    trip = gathered(legs, loots, batch: batch)
    trip.start()
    if trip.order() == order { return trip }
    batch += 1
  }
}

pub fn Trip.start(self) { @players[0].send(Server.turns.start(@code)) }
pub fn Trip.view(self, player: Int = 0) -> GameView { view_of(@players[player], @code) }
pub fn Trip.progress(self, player: Int = 0) -> Expedition { @view(player).expedition else never }
pub fn Trip.camp(self, player: Int = 0) -> Camp { @progress(player).camp else never }
pub fn Trip.order(self) -> Text { @view().party.map(it => copy it.name).join(" ") }

pub fn Trip.coming_order(self) -> Text {
  party = @view().party
  @camp().order.map(seat => copy party[seat].name).join(" ")
}

pub fn Trip.seat_of(self, player: Int) -> Int {
  @view(player).party.find_where(it => it.is_me) else never
}

pub fn Trip.accounts(self) -> List<Account> {
  accounts = @progress().accounts
  List.filled_by(@players.size, player => copy accounts[@seat_of(player)])
}

pub fn Trip.hoards(self) -> List<Int> { @accounts().map(it => it.hoard) }
pub fn Trip.totals(self) -> List<Int> { @accounts().map(it => it.total) }

pub fn Trip.limits(self) -> List<Loot> {
  List.filled_by(@players.size, player => @progress(player).most_loot)
}

pub fn Trip.pack_for(self, player: Int, loot: Loot) {
  @players[player].send(Server.lobby.pack(@code, loot, @progress().leg))
}

pub fn Trip.pack(self, loots: [Loot]) {
  for player, loot in loots { @pack_for(player, loot) }
}

pub fn Trip.play(self, moves: [Move]) { seated(@code, @players).play(moves) }
pub fn Trip.walk(self, turns: Int) { @play(List.filled(turns, :walk)) }
pub fn Trip.walk_home(self) { seated(@code, @players).walk_home() }

// Each bite of the latest leg, as a name and a round.
fn Trip.bites(self) -> List<(Text, Int)> {
  party = @view().party
  sight_of(@players[0], @code).frames.filter_map(frame => {
    if frame.happening is :bit(seat, _) { some((copy party[seat].name, frame.round)) } else { none }
  })
}

// What the player set off with on the latest leg.
pub fn Trip.loot_of(self, player: Int) -> Int {
  sight = sight_of(@players[player], @code)
  sight.frames[0].pieces[sight.seat].coins else never
}

fn Trip.record(self, player: Int) -> (Int, Int, Int) {
  record = @players[player].send(Server.home.record())
  (record.races, record.wins, record.coins)
}

// Of three legs, one is over. Ann packed 12 and was bitten, and Bo brought home 8 and Cy 5.
pub fn at_first_camp() -> Trip {
  trip = embarked(3, [12, 8, 5])
  trip.walk_home()
  trip
}

// Ann has brought home 6 more and Bo 4, and Cy has lost 9.
pub fn at_second_camp() -> Trip {
  trip = at_first_camp()
  trip.pack([6, 4, 9])
  trip.walk_home()
  trip
}

// Cy plants on Bo in round 3, so the chest catches Bo instead.
pub fn Trip.run_last_leg(self) {
  @pack([3, 6, 7])
  @walk(6)
  @play([:plant(@seat_of(1))])
  @walk_home()
}

test "when a leg ends the party camps, and the expedition isn't over" {
  play(() => {
    trip = at_first_camp()
    (ann, code) = (trip.players[0], trip.code)
    expect trip.bites() == [("Ann", 3)]
    expect trip.totals() == [0, 8, 5] and trip.hoards() == [9, 13, 16]
    expect trip.coming_order() == "Ann Cy Bo" and trip.limits() == [6, 10, 12]
    expect trip.pack_for(0, 7) fails e
      and e.message == "Your hoard allows 3 to 6 coins for this leg."
    for player in 0..3 { expect trip.record(player) == (0, 0, 0) }
    expect ann.send(Server.rematch.enter(code, trip.view().terms)) fails e
      and e.message == "This race isn't over yet."
    expect ann.send(Server.talk.heard(code)).map(it => it.text) == ["Good luck"]
  })
}

test "nobody joins, leaves or calls off an expedition at camp, and the host can't hurry it" {
  play(() => {
    trip = at_first_camp()
    (code, stranger) = (trip.code, joined_as("di", "Di"))
    for call in [
      Server.lobby.leave(code),
      Server.lobby.call_off(code),
      Server.lobby.add_bot(code),
      Server.lobby.remove(code, trip.view().party[1].id),
      Server.turns.start(code),
    ] {
      expect trip.players[0].send(call) fails e and e.message == "The race has already started."
    }

    for call in [Server.lobby.join(code), Server.lobby.pack(code, 3, 2)] {
      expect stranger.send(call) fails e and e.message == "This race has set off without you."
    }
  })
}

test "each leg starts when the last has packed, and the highest total wins" {
  play(() => {
    trip = at_first_camp()
    cloaks = trip.view().party.map(it => (copy it.name, it.cloak))
    trip.pack([6, 10])
    trip.pack_for(1, 4)
    expect trip.camp(1).my_loot == 4
      and trip.view().party.map(it => it.is_packed) == [true, true, false]
    trip.pack_for(2, 9)
    expect trip.progress().camp is none and trip.order() == "Ann Cy Bo"
    expect trip.pack_for(2, 3) fails e and e.message == "That leg has already started."
    trip.walk_home()
    expect trip.bites() == [("Cy", 3)]
    expect trip.totals() == [6, 12, 5] and trip.hoards() == [3, 9, 7]
    expect trip.coming_order() == "Cy Ann Bo"
    expect trip.pack_for(0, 4) fails e
      and e.message == "Your hoard only allows 3 coins for this leg."

    trip.run_last_leg()
    expect sight_of(trip.players[0], trip.code).frames.any(it => it.happening == :bit(2, 7))
    expect trip.accounts() == [
      Account { hoard: 0, hauls: [0, 6, 3], total: 9 },
      Account { hoard: 3, hauls: [8, 4, 0], total: 12 },
      Account { hoard: 0, hauls: [5, 0, 6], total: 11 },
    ]
    expect trip.record(0) == (1, 0, 9) and trip.record(1) == (1, 1, 12)
    expect trip.view().party.all(it => cloaks.has((copy it.name, it.cloak)))
  })
}

test "equal totals keep their order from the leg before" {
  set_time_limit(2m)
  play(() => {
    trip = embarked(2, [11, 4, 10, 4], "Di Cy Bo Ann")
    trip.walk_home()
    expect trip.bites() == [("Ann", 2), ("Cy", 3)] and trip.coming_order() == "Cy Ann Di Bo"
    trip.pack([3, 3, 3, 3])
    expect trip.order() == "Cy Ann Di Bo"
  })
}

test "when everyone packs at once, one leg starts, with the loot that each was last allowed" {
  play(() => {
    trip = at_first_camp()
    trip.pack_for(0, 3)
    simulate(only: [], () => {
      replies = tasks.map_index(
        3,
        i => trip.players[i].post_call(Server.lobby.pack(trip.code, Loot(4 + i), 2)),
      )
      is_repacked = replies[0].status() == 200
      expect is_repacked or replies[0].contains("That leg has already started.")
      expect List.filled_by(3, i => trip.loot_of(i)) == [if is_repacked { 4 } else { 3 }, 5, 6]
      expect trip.progress().leg == 2 and trip.hoards() == [9, 13, 16]
    })
  })
}

test "a move or a packing that was meant for one leg is refused in another" {
  play(() => {
    trip = at_first_camp()
    (code, ann, bo) = (trip.code, trip.players[0], trip.players[1])
    refusal = "That was meant for another leg. Look again."
    expect bo.send(Server.lobby.pack(code, 5, each(1, 3))) fails e and e.message == refusal
    expect ann.send(Server.turns.move(code, 1, :walk, 2)) fails e
      and e.message.contains("under way")
    trip.pack([6, 4, 9])
    expect ann.send(Server.turns.move(code, 1, :walk, 1)) fails e and e.message == refusal
    expect sight_of(ann, code).turn == trip.seat_of(0) and sight_of(ann, code).frames.size == 1

    trip.walk_home()
    expect bo.send(Server.lobby.pack(code, 5, 2)) fails e and e.message == refusal
    expect trip.camp(1).my_loot is none and not trip.view().party.any(it => it.is_packed)
  })
}

test "each earlier leg is open to its players, in its own order, and the present one isn't" {
  play(() => {
    trip = at_second_camp()
    trip.pack([3, 6, 7])
    (code, cy) = (trip.code, trip.players[2])
    replays = [1, 2].map(leg => cy.send(Server.games.earlier_leg(code, leg)))
    expect replays.map(it => it.party.map(one => copy one.name).join(" "))
      == ["Ann Bo Cy", "Ann Cy Bo"]
    expect replays.map(it => it.sight.seat) == [2, 1]
    expect replays.map(it => it.sight.frames[0].pieces.map(piece => piece.coins else 0))
      == [[12, 8, 5], [6, 9, 4]]
    for leg in [-1, 0, 3, 4] {
      expect cy.send(Server.games.earlier_leg(code, leg)) fails e and e.kind is :not_found
    }

    expect signed_in("admin").send(Server.games.earlier_leg(code, 1)) fails e
      and e.kind is :forbidden
  })
}

// ## The camp's clock

test "a camp allows one turn's time, but at least two minutes" {
  (pace, camp_time) = each((Pace.brisk, 2m), (Pace.steady, 2m), (Pace.leisurely, 24h))
  play(() => {
    trip = gathered(2, [5, 6, 7], pace)
    trip.start()
    trip.walk_home()
    wait(camp_time - 1s)
    expect trip.progress().camp is not none
    wait(2s)
    expect trip.progress().camp is none and trip.progress().leg == 2
  })
}

test "the clock outlasts a restart, and then draws the loot of whoever hasn't packed" {
  play(() => {
    trip = at_first_camp()
    due = trip.camp().due
    trip.pack_for(1, 4)
    trip.pack_for(2, 9)
    wait(1m)
    kill()
    scenarios.start([])
    expect trip.camp().due == due
    wait(due - Clock.now() + 1s)
    expect List.filled_by(3, i => trip.progress(i).was_my_loot_drawn) == [true, false, false]
    expect 3 <= trip.loot_of(0) <= 6 and trip.loot_of(1) == 4 and trip.loot_of(2) == 9
    for other in trip.players[1..] {
      expect sight_of(other, trip.code).frames[0].pieces[0].coins is none
    }

    expect trip.view().turn_due is some(turn_due) and turn_due >= due + 30s
    trip.walk_home()
    trip.pack([3, 3, 3])
    expect not trip.progress().was_my_loot_drawn
  })
}

test "an outage costs only the camp that was waiting" {
  play(() => {
    trip = at_first_camp()
    kill()
    wait(1h)
    scenarios.start([])
    wait(25s)
    expect trip.progress().leg == 2 and sight_of(trip.players[0], trip.code).frames.size == 1
  })
}

test "a packing that arrives as the clock runs out is either carried or refused" {
  lateness = Duration.from_ms(each(-20, -1, 0, 1, 20, 1000))
  play(() => {
    trip = at_first_camp()
    trip.pack([6, 4])
    wait(trip.camp().due - Clock.now() + lateness)
    reply = trip.players[2].post_call(Server.lobby.pack(trip.code, 12, 2))
    wait(5s)
    expect trip.progress().leg == 2
      and trip.progress(2).was_my_loot_drawn == (reply.status() != 200)
    if reply.status() == 200 {
      expect trip.loot_of(2) == 12
    } else {
      expect lateness >= 0s and reply.contains("That leg has already started.")
    }
  })
}

test "the next leg starts once, even if the server crashes or its disk fails" {
  play(() => {
    trip = at_first_camp()
    trip.pack([6, 4])
    packing = Server.lobby.pack(trip.code, 9, 2)
    same_call = trip.players[2].with_header("idempotency-key", "last-to-pack")
    _ = simulate(() => same_call.post_call(packing))
    same_call.send(packing)
    expect List.filled_by(3, i => trip.loot_of(i)) == [6, 4, 9] and trip.hoards() == [9, 13, 16]
  })
}

test "bots pack at once, and six legs that nobody attends leave every hoard in credit" {
  set_time_limit(2m)
  play(() => {
    trip = gathered(6, [12])
    for _ in 0..5 { trip.players[0].send(Server.lobby.add_bot(trip.code)) }
    trip.start()
    while trip.progress().camp is none { wait(20s) }
    expect trip.view().party.all(it => it.is_packed == it.is_bot)
    trip.pack([12])
    expect trip.progress().camp is none
    for _ in 0..20 { wait(2m) }
    expect trip.progress().accounts.all(it => it.hauls.size == 6 and it.hoard >= 0)
    expect trip.record(0).0 == 1 and trip.record(0).2 == trip.totals()[0]
  })
}
