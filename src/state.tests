// These tests break each rule in `State.rules` on purpose. The mutations never do, so nothing else
// would notice if a rule were weakened or removed.
import ../share/rulebook { Cloak, Move, Terms }
import ./game { Stage }
import ./race { Event, race_after, walks, with_forged_step }
import ./referee

fn seat_for(user_id: Str, cloak: Cloak = :red) -> Seat { Seat { id: user_id, user_id, cloak } }

fn hosted_by(host_id: Str) -> Game {
  Game {
    host_id,
    terms: Terms { road_length: 7, pace: :brisk },
    seats: [seat_for(host_id)],
    opened_at: Moment.epoch(),
  }
}

// Ann is hosting the race whose code is "A", and Bo has joined it. They've packed 5 and 6.
fn gathering() -> State {
  var sample = State {}
  sample.games.put("A", hosted_by("ann"))
  add_seat(edit sample, "bo")
  sample.loot.put(("A", "ann"), Private("ann", 5))
  sample.loot.put(("A", "bo"), Private("bo", 6))
  sample
}

fn edit_game(edit db: State, change: fn(edit Game)) { _ = db.games.update("A", change) }

fn add_seat(edit db: State, user_id: Str) {
  edit_game(edit db, game => game.seats.push(seat_for(user_id, game.spare_cloak() else :red)))
}

// The name of the first rule that the edit breaks, so that one rule can't stand in for another.
fn broken_rule(
  before: State,
  user_id: Str,
  role: Int = 0,
  now: Moment = Moment.epoch(),
  make_edit: fn(edit State),
) -> Text? {
  var after = copy before, tx = saved_state.fake_tx(user_id, now, role)
  make_edit(edit after)
  saved_state.run_rules(before, after, edit tx)
  tx.broken_rule.map(rule => "{rule}")
}

fn editing_game(before: State, user_id: Str, change: fn(edit Game)) -> Text? {
  broken_rule(before, user_id, db => edit_game(edit db, change))
}

fn unless(is_allowed: Bool, rule: Str) -> Text? {
  if is_allowed { none } else { rule }
}

test "only staff can set someone else's name" {
  rule = "only staff can set someone else's name"
  expect broken_rule(State {}, "ann", db => db.names.put("ann", "Ann")) is none
  expect broken_rule(State {}, "bo", db => db.names.put("ann", "Ann")) == rule
  expect broken_rule(State {}, "bo", Role.staff.rank(), db => db.names.put("ann", "Ann")) is none
}

test "nobody opens a race in someone else's name" {
  rule = "nobody opens a race in someone else's name"
  expect broken_rule(State {}, "ann", db => db.games.put("A", hosted_by("ann"))) is none
  expect broken_rule(State {}, "bo", db => db.games.put("A", hosted_by("ann"))) == rule
}

test "a race's host, road, pace and legs never change" {
  rule = "a race's host, road, pace and legs never change"
  expect editing_game(gathering(), "ann", game => game.terms.legs = 2) == rule
  expect editing_game(gathering(), "bo", game => game.host_id = "bo") == rule
  expect editing_game(gathering(), "ann", game => game.terms.road_length = 9) == rule
  expect editing_game(gathering(), "ann", game => game.terms.pace = :steady) == rule
}

test "a race has at most six seats, and nobody has two" {
  rule = "a race has at most six seats, and nobody has two"
  expect broken_rule(gathering(), "bo", db => add_seat(edit db, "bo")) == rule
  var full = gathering()
  for user_id in ["cy", "di", "ed", "flo"] { add_seat(edit full, user_id) }
  expect broken_rule(full, "gus", db => add_seat(edit db, "gus")) == rule
}

test "no two travelers in a race wear the same color" {
  cloak = each(Cloak.red, :blue, :green)
  expect editing_game(gathering(), "cy", game => game.seats.push(seat_for("cy", cloak)))
    == unless(cloak == :green, "no two travelers in a race wear the same color")
}

test "nobody is put in a race by someone else, and only the host adds bots" {
  rule = "nobody is put in a race by someone else, and only the host adds bots"
  bot = Seat { id: "bot", user_id: none, cloak: :green }
  expect editing_game(gathering(), "ann", game => game.seats.push(bot)) is none
  expect editing_game(gathering(), "bo", game => game.seats.push(bot)) == rule
  expect broken_rule(gathering(), "cy", db => add_seat(edit db, "cy")) is none
  expect broken_rule(gathering(), each("ann", "bo"), db => add_seat(edit db, "cy")) == rule
}

test "only the host removes someone else or calls a race off" {
  rule = "only the host removes someone else or calls a race off"
  user_id = each("ann", "bo", "cy")
  removing_bo = editing_game(gathering(), user_id, game => {
    game.seats.truncate(1)
    if user_id == "ann" { game.barred_ids.push("bo") }
  })

  expect removing_bo == unless(user_id != "cy", rule)
  calling_off = broken_rule(gathering(), user_id, db => db.games.remove("A"))
  expect calling_off == unless(user_id == "ann", rule)
}

test "whoever is removed is barred, and only the host bars anyone" {
  rule = "whoever is removed is barred, and only the host bars anyone"
  expect editing_game(gathering(), "ann", game => game.seats.truncate(1)) == rule
  user_id = each("ann", "bo", "cy", "")
  barring = editing_game(gathering(), user_id, game => game.barred_ids.push("cy"))
  expect barring == unless(user_id == "ann", rule)
}

test "whoever is barred from a race never has a seat in it again" {
  rule = "whoever is barred from a race never has a seat in it again"
  var before = gathering()
  edit_game(edit before, game => game.barred_ids.push("cy"))
  user_id = each("cy", "di")
  expect broken_rule(before, user_id, db => add_seat(edit db, user_id))
    == unless(user_id == "di", rule)
  expect editing_game(before, "ann", game => game.barred_ids.clear()) == rule
  expect editing_game(before, "ann", game => game.barred_ids.push("bo")) == rule
}

test "nobody chooses another's loot" {
  (user_id, owner) = (each("ann", "bo"), each("ann", "bo"))
  packing = broken_rule(gathering(), user_id, db => db.loot.put(("A", "bo"), Private(owner, 5)))
  expect packing == unless(user_id == "bo" and owner == "bo", "nobody chooses another's loot")
}

test "loot stays packed for as long as its owner is waiting to start" {
  user_id = each("ann", "cy", "")
  expect broken_rule(gathering(), user_id, db => db.loot.remove(("A", "bo")))
    == "loot stays packed for as long as its owner is waiting to start"
  expect broken_rule(racing(), user_id, db => db.loot.remove(("A", "bo"))) is none
}

// A change is made at the epoch unless a test says otherwise, and a turn lasts 30 seconds.
fn save_race(edit db: State, race: Race, seed: Int = 0, due: Duration = 30s) {
  edit_game(edit db, game => game.stage = :racing(race.round, race.turn else never, at(due)))
  db.races.put("A", Private("A", SavedRace { race, seed }))
}

fn put_race(edit db: State, moves: [Move], due: Duration = 30s) {
  save_race(edit db, race_after(7, [5, 6], moves), due: due)
}

fn at(since_epoch: Duration) -> Moment { Moment.epoch() + since_epoch }

// Ann has walked, and it's Bo's turn.
fn racing() -> State {
  var sample = gathering()
  put_race(edit sample, [:walk])
  sample
}

test "after the start the party is fixed, and its order changes only as a leg starts" {
  rule = "after the start the party is fixed, and its order changes only as a leg starts"
  expect broken_rule(racing(), "cy", db => add_seat(edit db, "cy")) == rule
  expect editing_game(racing(), "bo", game => game.seats.truncate(1)) == rule
  expect editing_game(racing(), "ann", game => game.seats.swap(0, 1)) == rule
  expect editing_game(racing(), "ann", game => game.stage = :gathering) == rule
  expect broken_rule(racing(), "ann", db => db.games.remove("A")) == rule
}

test "only the host starts a race, and a turn is its player's until it's due" {
  rule = "only the host starts a race, and a turn is its player's until it's due"
  user_id = each("ann", "bo", "cy", "")
  starting = broken_rule(gathering(), user_id, db => put_race(edit db, []))
  moving = broken_rule(racing(), user_id, db => put_race(edit db, [:walk, :walk]))
  expect starting == unless(user_id == "ann", rule) and moving == unless(user_id == "bo", rule)
  now = each(29_999ms, 30s)
  moving_late = broken_rule(racing(), user_id, now: at(now), db => {
    put_race(edit db, [:walk, :walk], due: now + 30s)
  })

  expect moving_late == unless(user_id == "bo" or (user_id == "" and now == 30s), rule)
}

test "a race starts at the gate of the host's road, with the loot that each player packed" {
  rule = "a race starts at the gate of the host's road, with the loot that each player packed"
  for race in [
    Race(9, [5, 6]),
    Race(7, [6, 5]),
    Race(7, [5, 7]),
    Race(7, [5]),
    Race(7, [5, 6, 7]),
    race_after(7, [5, 6], [:walk]),
  ] {
    expect broken_rule(gathering(), "ann", db => save_race(edit db, race)) == rule
  }

  var unready = gathering()
  unready.loot.remove(("A", "bo"))
  expect broken_rule(unready, "ann", db => put_race(edit db, [])) == rule
  edit_game(edit unready, game => game.seats.truncate(1))
  expect broken_rule(unready, "ann", db => save_race(edit db, Race(7, [5]))) == rule
}

test "what has happened is never rewritten" {
  rule = "what has happened is never rewritten"
  expect broken_rule(racing(), "bo", db => put_race(edit db, [:plant(1), :walk])) == rule
  expect broken_rule(racing(), "bo", db => db.races.remove("A")) == rule
}

test "a change takes one turn, by a fair move" {
  rule = "a change takes one turn, by a fair move"
  expect broken_rule(racing(), "bo", db => put_race(edit db, [:walk, :plant(0)])) is none
  expect broken_rule(racing(), "bo", db => put_race(edit db, [:walk, :walk, :walk])) == rule
  reseeding = broken_rule(
    racing(),
    "bo",
    db => save_race(edit db, race_after(7, [5, 6], [:walk, :walk]), seed: 1),
  )
  expect reseeding == rule
}

// Bo stands still, or else he ends the round and the chest doesn't bound.
test "a step that no fair move gives is refused" {
  race = race_after(7, [5, 6], [:walk])
  var road = copy race.road
  if each(none, some(Move.walk), some(:plant(0))) is some(move) { road.move(1, move) }
  event = each(Event.set_off, :moved(0, :walk), :moved(1, :walk), :bounded(-3, none))
  expect broken_rule(racing(), "bo", db => save_race(edit db, with_forged_step(race, event, road)))
    == "a change takes one turn, by a fair move"
}

test "a person's move is their own, or a walk by the clock" {
  (is_bot, move) = (each(false, true), each(Move.walk, :plant(0)))
  var before = racing()
  if is_bot { edit_game(edit before, game => game.seats[1].user_id = none) }
  moving = broken_rule(before, "", now: at(30s), db => put_race(edit db, [:walk, move], due: 1m))
  expect moving
    == unless(is_bot or move == :walk, "a person's move is their own, or a walk by the clock")
}

test "the turn and the result on record are the race's own" {
  rule = "the turn and the result on record are the race's own"
  expect editing_game(racing(), "bo", it => it.stage = :finished([0, 6], Moment.epoch())) == rule
  going_again = broken_rule(racing(), "bo", db => {
    put_race(edit db, [:walk, :walk])
    edit_game(edit db, game => game.stage = :racing(2, 1, Moment.epoch()))
  })

  expect going_again == rule
}

test "a waiting turn or camp keeps its deadline, and whether it plays itself" {
  (user_id, due) = (each("ann", "bo", ""), at(each(29s, 31s)))
  expect editing_game(racing(), user_id, game => game.stage = :racing(1, 1, due))
    == "a waiting turn or camp keeps its deadline, and whether it plays itself"
}

test "a turn or a camp gets its whole time, or a few seconds if it's a bot's or plays itself" {
  rule = "a turn or a camp gets its whole time, or a few seconds if it's a bot's or plays itself"
  due = each(0s, 4s, 5s, 29s, 30s, 31s)
  starting = broken_rule(gathering(), "ann", db => put_race(edit db, [], due))
  moving = broken_rule(racing(), "bo", db => put_race(edit db, [:walk, :walk], due))
  expect starting == unless(due == 30s, rule) and moving == starting

  var before_bot = racing()
  edit_game(edit before_bot, game => game.seats[0].user_id = none)
  expect broken_rule(before_bot, "bo", db => put_race(edit db, [:walk, :walk], due))
    == unless(due == 4s, rule)
}

// Both only walk, and either could plant until Ann gets home on the seventh turn.
fn hurrying(turns: Int, due: Duration) -> Text? {
  var before = gathering()
  put_race(edit before, walks(turns - 1))
  broken_rule(before, if turns % 2 == 1 { "ann" } else { "bo" }, db => {
    put_race(edit db, walks(turns), due)
    edit_game(edit db, game => game.turn_plays_itself = true)
  })
}

test "a turn on which its player could plant never plays itself" {
  turns = each(1..=7)
  expect hurrying(turns, 4s)
    == unless(turns == 7, "a turn on which its player could plant never plays itself")
}

test "a turn that plays itself gets a few seconds, and one that's waiting never starts to" {
  due = each(0s, 4s, 5s, 30s)
  expect hurrying(7, due) == unless(
    due == 4s,
    "a turn or a camp gets its whole time, or a few seconds if it's a bot's or plays itself",
  )
  expect editing_game(racing(), each("bo", ""), game => game.turn_plays_itself = true)
    == "a waiting turn or camp keeps its deadline, and whether it plays itself"
}

test "only a race's players talk in it, and only as themselves" {
  rule = "only a race's players talk in it, and only as themselves"
  (user_id, speaker_id) = (each("bo", "cy"), each("ann", "bo", "cy"))
  remark = Remark { speaker_id, text: "Hello" }
  speaking = broken_rule(gathering(), user_id, db => db.remarks.put(("A", "1"), remark))
  expect speaking == unless(user_id == "bo" and speaker_id == "bo", rule)
}

test "a remark is never changed, and only goes with its race or when the talk is full" {
  rule = "a remark is never changed, and only goes with its race or when the talk is full"
  (count, reply) = (each(1, 99, 100), Remark { speaker_id: "bo", text: "Liar" })
  var before = gathering()
  for id in 0..count {
    before.remarks.put(("A", "{id}"), Remark { speaker_id: "ann", text: "Hi" })
  }

  expect broken_rule(before, "bo", db => db.remarks.put(("A", "0"), reply)) == rule
  expect broken_rule(before, "bo", db => db.remarks.remove(("A", "0"))) == rule
  making_room = broken_rule(before, "bo", db => {
    db.remarks.remove(("A", "0"))
    db.remarks.put(("A", "new"), reply)
  })

  expect making_room == unless(count == 100, rule)
}

// ## Expeditions

// Ann, Bo and Cy have packed 12, 8 and 5, and taken this many turns.
fn first_leg(turns: Int) -> Race { race_after(7, [12, 8, 5], walks(turns)) }

// They're going on three legs.
fn on_expedition(turns: Int) -> State {
  var sample = gathering()
  add_seat(edit sample, "cy")
  edit_game(edit sample, game => game.terms.legs = 3)
  _ = sample.loot.remove_range(:under("A"))
  put_leg(edit sample, first_leg(turns))
  sample
}

fn put_leg(edit db: State, race: Race, now: Moment = Moment.epoch()) {
  edit_game(edit db, game => game = referee.recorded(game, race, now))
  db.races.put("A", Private("A", SavedRace { race, seed: 0 }))
}

// The totals are 0, 8 and 5. Ann has packed 6 and Bo 4, and Cy hasn't packed.
fn camping() -> State {
  var sample = on_expedition(12)
  sample.loot.put(("A", "ann"), Private("ann", 6))
  sample.loot.put(("A", "bo"), Private("bo", 4))
  sample
}

// The order is Ann, Cy and Bo.
fn start_next_leg(edit db: State, loots: [Loot], now: Moment = Moment.epoch()) {
  db.earlier_legs.put(("A", 1), first_leg(12))
  edit_game(edit db, game => game.seats.swap(1, 2))
  _ = db.loot.remove_range(:under("A"))
  put_leg(edit db, Race(7, loots), now)
}

// Cy starts leg 2 as he should, and makes one more edit.
fn breaking_camp(make_edit: fn(edit State)) -> Text? {
  broken_rule(camping(), "cy", db => {
    start_next_leg(edit db, [6, 9, 4])
    make_edit(edit db)
  })
}

// Cy ends leg 1 as he should, and makes one more edit.
fn ending_leg(change: fn(edit Game)) -> Text? {
  broken_rule(on_expedition(11), "cy", db => {
    put_leg(edit db, first_leg(12))
    edit_game(edit db, change)
  })
}

test "an expedition doesn't start with two" {
  var before = gathering()
  edit_game(edit before, game => game.terms.legs = 2)
  expect broken_rule(before, "ann", db => put_race(edit db, []))
    == "a race starts at the gate of the host's road, with the loot that each player packed"
}

test "a leg is started by the last to pack, with the loot that the others packed" {
  rule = "a race starts at the gate of the host's road, with the loot that each player packed"
  expect breaking_camp(_ => {}) is none
  for loots in [[Loot(5), 9, 4], [6, 9, 3], [6, 4, 9]] {
    expect broken_rule(camping(), "cy", db => start_next_leg(edit db, loots)) == rule
  }

  expect breaking_camp(db => put_leg(edit db, race_after(7, [6, 9, 4], walks(1)))) == rule
  expect broken_rule(camping(), "ann", db => start_next_leg(edit db, [6, 9, 4])) == rule
  expect broken_rule(camping(), "di", db => start_next_leg(edit db, [6, 9, 4]))
    == "only the host starts a race, and a turn is its player's until it's due"
  expect broken_rule(camping(), "cy", db => db.loot.remove(("A", "bo")))
    == "loot stays packed for as long as its owner is waiting to start"
}

test "the order changes only as a leg starts, and then the lowest total is first" {
  rule = "after the start the party is fixed, and its order changes only as a leg starts"
  expect editing_game(camping(), "cy", game => game.seats.swap(1, 2)) == rule
  expect breaking_camp(db => edit_game(edit db, game => game.seats.swap(1, 2))) == rule
  expect broken_rule(camping(), "ann", db => db.games.remove("A")) is not none
}

test "a finished leg is kept as it was, and no other is put with the earlier legs" {
  rule = "what has happened is never rewritten"
  (ended, forged) = (first_leg(12), race_after(7, [11, 8, 5], walks(12)))
  expect breaking_camp(db => db.earlier_legs.remove(("A", 1))) == rule
  expect breaking_camp(db => db.earlier_legs.put(("A", 1), forged)) == rule
  expect breaking_camp(db => db.earlier_legs.put(("A", 2), ended)) == rule
  expect broken_rule(on_expedition(3), "ann", db => db.earlier_legs.put(("A", 0), first_leg(3)))
    == rule

  var later = camping()
  start_next_leg(edit later, [6, 9, 4])
  expect broken_rule(later, "ann", db => db.earlier_legs.remove(("A", 1))) == rule
  expect broken_rule(later, "ann", db => db.earlier_legs.put(("A", 1), forged)) == rule
}

test "an expedition camps after each leg but the last, and then records the totals" {
  rule = "the turn and the result on record are the race's own"
  expect ending_leg(game => game.stage = :finished([0, 8, 5], at(0s))) == rule

  var before = on_expedition(12)
  edit_game(edit before, game => game.terms.legs = 2)
  edit_game(edit before, game => game.finished_legs[0].tallies[0].loot = 11)  // to leave Ann 3
  put_leg(edit before, race_after(7, [3, 6, 4], walks(11)))
  stage = each(Stage.finished([3, 8, 9], at(0s)), :finished([3, 0, 4], at(0s)), :camping(at(2m)))
  ending = broken_rule(before, "cy", db => {
    put_leg(edit db, race_after(7, [3, 6, 4], walks(12)))
    edit_game(edit db, game => game.stage = stage)
  })

  expect ending == unless(stage == :finished([3, 8, 9], at(0s)), rule)
}

test "hoards and totals change only as a leg ends, by what each traveler packed and brought home" {
  rule =
    "hoards and totals change only as a leg ends, by what each traveler packed and brought home"
  expect ending_leg(_ => {}) is none
  expect ending_leg(game => game.finished_legs.clear()) == rule
  expect ending_leg(game => game.finished_legs.push(copy game.finished_legs[0])) == rule
  expect ending_leg(game => game.finished_legs[0].tallies[0].loot = 3) == rule
  expect ending_leg(game => game.finished_legs[0].tallies[0].haul = 12) == rule
  expect ending_leg(game => game.finished_legs[0].tallies.swap(0, 1)) == rule
  expect editing_game(camping(), "ann", game => game.finished_legs[0].tallies[0].haul = 1) == rule
  ended = camping().games.get("A")?.finished_legs else never
  expect editing_game(on_expedition(each(0, 11)), "ann", game => game.finished_legs = ended) == rule
}

test "only the clock starts a leg for someone who hasn't packed, and only once it has run out" {
  now = each(119_999ms, 2m)
  expect broken_rule(camping(), "", now: at(now), db => start_next_leg(edit db, [6, 9, 4], at(now)))
    == unless(now == 2m, "only the host starts a race, and a turn is its player's until it's due")

  rule = "a race starts at the gate of the host's road, with the loot that each player packed"
  expect broken_rule(
    camping(),
    "ann",
    now: at(2m),
    db => start_next_leg(edit db, [6, 9, 4], at(2m)),
  ) == rule
  expect broken_rule(camping(), "", now: at(2m), db => start_next_leg(edit db, [5, 9, 4], at(2m)))
    == rule
}

test "a camp gets its whole time, and its deadline never moves" {
  due = at(each(30s, 119s, 121s))
  expect ending_leg(game => game.stage = :camping(due))
    == "a turn or a camp gets its whole time, or a few seconds if it's a bot's or plays itself"
  expect editing_game(camping(), each("ann", ""), game => game.stage = :camping(due))
    == "a waiting turn or camp keeps its deadline, and whether it plays itself"
}

test "a hoard always has enough for the legs to come" {
  rule = "a hoard always has enough for the legs to come"
  var before = camping()
  before.loot.remove(("A", "ann"))
  before.loot.put(("A", "cy"), Private("cy", 9))
  (user_id, loot) = (each("ann", ""), Loot(each(6, 7)))
  starting =
    broken_rule(before, user_id, now: at(2m), db => start_next_leg(edit db, [loot, 9, 4], at(2m)))
  expect starting == unless(loot == 6, rule)
}
