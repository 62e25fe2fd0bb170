// Expeditions, from the first leg to the last.
import tasks
import server/scenarios { TestClient }
import ../share/rulebook { LegCount, Loot, Move, Pace }
import ./account { UserName, joined_as }
import ./games { Account, Camp, Expedition, GameView }
import ./home
import ./lobby { open_expedition, view_of }
import ./main { play }
import ./rematch
import ./talk
import ./turns { seated, sight_of }

with scenarios

const friends: [Str] = ["Ann", "Bo", "Cy", "Di", "Ed", "Flo"]

// The players are Ann, Bo, Cy and so on, and so is each list that its methods take or give.
pub data Trip { code: Text, players: List<TestClient> }

pub fn gathered(legs: LegCount, loots: [Loot], pace: Pace = :brisk, batch: Int = 0) -> Trip {
  players =
    friends[..loots.size].map(name => joined_as("{name.lower_ascii()}{batch}", UserName(name)))
  code = open_expedition(players[0], legs, pace)
  for player in players { player.send(Server.lobby.join(code)) }
  players[0].send(Server.talk.say(code, "Good luck"))
  trip = Trip { code, players }
  trip.pack(loots)
  trip
}

// The first order is drawn at random, so this tries new parties until one is drawn as asked.
pub fn embarked(legs: LegCount, loots: [Loot], order: Str = "Ann Bo Cy") -> Trip {
  var batch = 0
  loop {
    trip = gathered(legs, loots, batch: batch)
    trip.start()
    if trip.order() == order { return trip }
    batch += 1
  }
}

pub fn Trip.start(self) { @players[0].send(Server.turns.start(@code)) }
pub fn Trip.view(self, player: Int = 0) -> GameView { view_of(@players[player], @code) }
pub fn Trip.progress(self, player: Int = 0) -> Expedition { @view(player).expedition else never }
pub fn Trip.camp(self, player: Int = 0) -> Camp { @progress(player).camp else never }
pub fn Trip.order(self) -> Text { @view().party.map(it => copy it.name).join(" ") }

pub fn Trip.coming_order(self) -> Text {
  party = @view().party
  @camp().order.map(seat => copy party[seat].name).join(" ")
}

pub fn Trip.seat_of(self, player: Int) -> Int {
  @view(player).party.find_where(it => it.is_me) else never
}

pub fn Trip.accounts(self) -> List<Account> {
  accounts = @progress().accounts
  List.filled_by(@players.size, player => copy accounts[@seat_of(player)])
}

pub fn Trip.hoards(self) -> List<Int> { @accounts().map(it => it.hoard) }
pub fn Trip.totals(self) -> List<Int> { @accounts().map(it => it.total) }

pub fn Trip.limits(self) -> List<Loot> {
  List.filled_by(@players.size, player => @progress(player).most_loot)
}

pub fn Trip.pack_for(self, player: Int, loot: Loot) {
  @players[player].send(Server.lobby.pack(@code, loot))
}

pub fn Trip.pack(self, loots: [Loot]) {
  for player, loot in loots { @pack_for(player, loot) }
}

pub fn Trip.play(self, moves: [Move]) { seated(@code, @players).play(moves) }
pub fn Trip.walk(self, turns: Int) { @play(List.filled(turns, :walk)) }
pub fn Trip.walk_home(self) { seated(@code, @players).walk_home() }

// Each bite of the latest leg, as a name and a round.
fn Trip.bites(self) -> List<(Text, Int)> {
  party = @view().party
  sight_of(@players[0], @code).frames.filter_map(frame => {
    if frame.happening is :bit(seat, _) { some((copy party[seat].name, frame.round)) } else { none }
  })
}

fn Trip.record(self, player: Int) -> (Int, Int, Int) {
  record = @players[player].send(Server.home.record())
  (record.races, record.wins, record.coins)
}

// Of three legs, one is over. Ann packed 12 and was bitten, and Bo brought home 8 and Cy 5.
pub fn at_first_camp() -> Trip {
  trip = embarked(3, [12, 8, 5])
  trip.walk_home()
  trip
}

// Ann has brought home 6 more and Bo 4, and Cy has lost 9.
pub fn at_second_camp() -> Trip {
  trip = at_first_camp()
  trip.pack([6, 4, 9])
  trip.walk_home()
  trip
}

// Cy plants on Bo in round 3, so the chest catches Bo instead.
pub fn Trip.run_last_leg(self) {
  @pack([3, 6, 7])
  @walk(6)
  @play([:plant(@seat_of(1))])
  @walk_home()
}

test "when a leg ends the party camps, and the expedition isn't over" {
  play(() => {
    trip = at_first_camp()
    (ann, code) = (trip.players[0], trip.code)
    expect trip.bites() == [("Ann", 3)]
    expect trip.totals() == [0, 8, 5] and trip.hoards() == [9, 13, 16]
    expect trip.coming_order() == "Ann Cy Bo" and trip.limits() == [6, 10, 12]
    expect trip.pack_for(0, 7) fails e
      and e.message == "Your hoard allows 3 to 6 coins for this leg."
    for player in 0..3 { expect trip.record(player) == (0, 0, 0) }
    expect ann.send(Server.rematch.enter(code, trip.view().terms)) fails e
      and e.message == "This race isn't over yet."
    expect ann.send(Server.talk.heard(code)).map(it => it.text) == ["Good luck"]
  })
}

test "nobody joins, leaves or calls off an expedition at camp, and the host can't hurry it" {
  play(() => {
    trip = at_first_camp()
    (code, stranger) = (trip.code, joined_as("di", "Di"))
    for call in [
      Server.lobby.leave(code),
      Server.lobby.call_off(code),
      Server.lobby.add_bot(code),
      Server.lobby.remove(code, trip.view().party[1].id),
      Server.turns.start(code),
    ] {
      expect trip.players[0].send(call) fails e and e.message == "The race has already started."
    }

    for call in [Server.lobby.join(code), Server.lobby.pack(code, 3)] {
      expect stranger.send(call) fails e and e.message == "This race has set off without you."
    }
  })
}

test "each leg starts when the last has packed, and the highest total wins" {
  play(() => {
    trip = at_first_camp()
    cloaks = trip.view().party.map(it => (copy it.name, it.cloak))
    trip.pack([6, 10])
    trip.pack_for(1, 4)
    expect trip.camp(1).my_loot == 4
      and trip.view().party.map(it => it.is_packed) == [true, true, false]
    trip.pack_for(2, 9)
    expect trip.progress().camp is none and trip.order() == "Ann Cy Bo"
    expect trip.pack_for(2, 3) fails e and e.message == "That leg has already started."
    trip.walk_home()
    expect trip.bites() == [("Cy", 3)]
    expect trip.totals() == [6, 12, 5] and trip.hoards() == [3, 9, 7]
    expect trip.coming_order() == "Cy Ann Bo"
    expect trip.pack_for(0, 4) fails e
      and e.message == "Your hoard only allows 3 coins for this leg."

    trip.run_last_leg()
    expect sight_of(trip.players[0], trip.code).frames.any(it => it.happening == :bit(2, 7))
    expect trip.accounts() == [
      Account { hoard: 0, hauls: [0, 6, 3], total: 9 },
      Account { hoard: 3, hauls: [8, 4, 0], total: 12 },
      Account { hoard: 0, hauls: [5, 0, 6], total: 11 },
    ]
    expect trip.record(0) == (1, 0, 9) and trip.record(1) == (1, 1, 12)
    expect trip.view().party.all(it => cloaks.has((copy it.name, it.cloak)))
  })
}

test "equal totals keep their order from the leg before" {
  set_time_limit(2m)
  play(() => {
    trip = embarked(2, [11, 4, 10, 4], "Di Cy Bo Ann")
    trip.walk_home()
    expect trip.bites() == [("Ann", 2), ("Cy", 3)] and trip.coming_order() == "Cy Ann Di Bo"
    trip.pack([3, 3, 3, 3])
    expect trip.order() == "Cy Ann Di Bo"
  })
}

test "when everyone packs at once, one leg starts, with the loot that each was last allowed" {
  play(() => {
    trip = at_first_camp()
    trip.pack_for(0, 3)
    simulate(only: [], () => {
      replies = tasks.map_index(
        3,
        i => trip.players[i].post_call(Server.lobby.pack(trip.code, Loot(4 + i))),
      )
      is_repacked = replies[0].status() == 200
      expect is_repacked or replies[0].contains("That leg has already started.")
      loots = trip.players.map(player => {
        sight = sight_of(player, trip.code)
        sight.frames[0].pieces[sight.seat].coins
      })

      expect loots == [some(if is_repacked { 4 } else { 3 }), some(5), some(6)]
      expect trip.progress().leg == 2 and trip.hoards() == [9, 13, 16]
    })
  })
}
