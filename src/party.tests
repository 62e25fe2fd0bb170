// The helpers with which every scene sets up a race or an expedition, and plays it.
import test_tabs { BrowserTab }
import server/scenarios { TestClient }
import ../share/name_rules { UserName }
import ../share/rulebook { LegCount, Loot, Move, Pace, RoadLength, Terms }
import ./account { joined, joined_as }
import ./games { Camp, Expedition, GameView }
import ./lobby
import ./sight { Sight }
import ./turns

// ## One person's calls

pub fn open_race(
  host: TestClient,
  road_length: RoadLength = 7,
  pace: Pace = :steady,
  legs: LegCount? = none,
) -> Text {
  host.send(Server.lobby.open(Terms { road_length, pace, legs }))
}

pub fn view_of(player: TestClient, code: Str) -> GameView { player.send(Server.games.one(code)) }

// They're in the order of joining until the race starts, and then by seat.
pub fn names_in(player: TestClient, code: Str) -> List<Text> {
  view_of(player, code).party.map(companion => companion.name)
}

pub fn sight_of(player: TestClient, code: Str) -> Sight {
  :road(sight) = view_of(player, code).scene else panic("the race hasn't started")
  sight
}

// Bots choose by chance, so a person who races them may find that a turn has played itself.
pub fn walk_in_round(player: TestClient, code: Str, round: Int) {
  if player.post_call(Server.turns.move(code, round, :walk)).status() == 200 { return }
  sight = sight_of(player, code)
  expect sight.frames.any(it => it.round == round and it.happening == :walked(sight.seat))
}

// ## Gathering a party

// Both lists are in the order of joining, so the host is first. The order of turns is drawn at
// random and changes with each leg, so for that, use `order` or `in_seat`.
pub data Party { code: Text, players: List<TestClient>, names: List<Text> }

const friends: List<Text> = ["Ann", "Bo", "Cy", "Di", "Ed", "Flo"]

// Each gets a new account. A scene that calls this again has to give another `batch`.
pub fn people_named(names: [Text], batch: Int = 0) -> List<TestClient> {
  List.filled_by(names.size, i => joined_as("person{batch}-{i}", UserName(names[i])))
}

// Unless `people` is given, Ann hosts and packs the first of the loots, Bo the second, and so on.
pub fn gather(
  loots: [Loot],
  road_length: RoadLength = 7,
  pace: Pace = :steady,
  legs: LegCount? = none,
  people: List<TestClient>? = none,
) -> Party {
  players = people else friends[..loots.size].map(name => joined(name))
  code = open_race(players[0], road_length, pace, legs)
  for player in players { player.send(Server.lobby.join(code)) }
  party = Party { code, players, names: names_in(players[0], code) }
  party.pack(loots)
  party
}

// Gathers, and starts.
pub fn set_off(
  loots: [Loot],
  road_length: RoadLength = 7,
  pace: Pace = :steady,
  legs: LegCount? = none,
  people: List<TestClient>? = none,
) -> Party {
  party = gather(loots, road_length, pace, legs, people)
  party.start()
  party
}

// Sets off with new parties until one is drawn in this order of turns, such as "Bo Ann". The first
// of the loots is still Ann's.
pub fn lined_up(
  order: Str,
  loots: [Loot],
  road_length: RoadLength = 7,
  pace: Pace = :steady,
  legs: LegCount? = none,
) -> Party {
  var batch = 0
  loop {
    party = set_off(loots, road_length, pace, legs, people_named(friends[..loots.size], batch))
    if party.order().join(" ") == order { return party }
    batch += 1
  }
}

// ## Who is who

pub fn Party.host(self) -> TestClient { @players[0] }
pub fn Party.player(self, name: Str) -> TestClient { @players[@names.find(name) else never] }

// The names by seat.
pub fn Party.order(self) -> List<Text> { names_in(@host(), @code) }
pub fn Party.seat_of(self, name: Str) -> Int { @order().find(name) else never }
pub fn Party.in_seat(self, seat: Int) -> TestClient { @player(@order()[seat]) }

pub fn Party.tab_for(self, name: Str) -> BrowserTab { @player(name).open_tab("/races/{@code}") }
pub fn Party.tab_in_seat(self, seat: Int) -> BrowserTab { @tab_for(@order()[seat]) }

// ## Playing

pub fn Party.start(self) { @host().send(Server.turns.start(@code)) }

pub fn Party.pack_for(self, name: Str, loot: Loot) {
  @player(name).send(Server.lobby.pack(@code, loot, leg_in(@view())))
}

// The loots are in the order of joining, and may stop short.
pub fn Party.pack(self, loots: [Loot]) {
  leg = leg_in(@view())
  for i, loot in loots { @players[i].send(Server.lobby.pack(@code, loot, leg)) }
}

// Each move is made by whoever's turn it is.
pub fn Party.play(self, moves: [Move]) {
  for move in moves {
    view = @view()
    :road(sight) = view.scene else panic("the race hasn't started")
    mover = @player(view.party[sight.turn else never].name)
    mover.send(Server.turns.move(@code, sight.round, move, leg_in(view)))
  }
}

pub fn Party.walk(self, turns: Int) { @play(List.filled(turns, :walk)) }

pub fn Party.walk_home(self) {
  while sight_of(@host(), @code).turn is not none { @walk(1) }
}

fn leg_in(view: GameView) -> Int { view.expedition?.leg else 1 }

// ## What they're sent

// The host's.
pub fn Party.view(self) -> GameView { view_of(@host(), @code) }

pub fn Party.sight_for(self, name: Str) -> Sight { sight_of(@player(name), @code) }
pub fn Party.sight_in_seat(self, seat: Int) -> Sight { @sight_for(@order()[seat]) }

// What this player set off with on the latest leg.
pub fn Party.loot_of(self, name: Str) -> Int {
  sight = @sight_for(name)
  sight.frames[0].pieces[sight.seat].coins else never
}

pub fn Party.expedition(self, name: Str = "Ann") -> Expedition {
  view_of(@player(name), @code).expedition else never
}

pub fn Party.camp(self, name: Str = "Ann") -> Camp { @expedition(name).camp else never }
