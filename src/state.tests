// These tests break each rule in `State.rules` on purpose. The mutations never do, so nothing else
// would notice if a rule were weakened or removed.
import ../share/rulebook { Move, Terms }
import ./game { Seat }

fn seat_for(user_id: Str) -> Seat { Seat { id: user_id, user_id, cloak: :red } }

fn hosted_by(host_id: Str) -> Game {
  Game {
    host_id,
    terms: Terms { road_length: 7, pace: :brisk },
    seats: [seat_for(host_id)],
    opened_at: Moment.epoch(),
  }
}

// Ann is hosting the race whose code is "A", and Bo has joined it.
fn gathering() -> State {
  var sample = State {}
  sample.games.put("A", hosted_by("ann"))
  add_seat(edit sample, "bo")
  sample
}

fn edit_game(edit db: State, change: fn(edit Game)) { _ = db.games.update("A", change) }

fn add_seat(edit db: State, user_id: Str) {
  edit_game(edit db, game => game.seats.push(seat_for(user_id)))
}

fn is_allowed(
  before: State,
  user_id: Str,
  role: Int = 0,
  now: Moment = Moment.epoch(),
  make_edit: fn(edit State),
) -> Bool {
  var after = copy before, tx = saved_state.fake_tx(user_id, now, role)
  make_edit(edit after)
  saved_state.run_rules(before, after, edit tx)
  tx.broken_rule is none
}

test "only staff can set someone else's name" {
  expect is_allowed(State {}, "ann", db => db.names.put("ann", "Ann"))
  expect not is_allowed(State {}, "bo", db => db.names.put("ann", "Ann"))
  expect is_allowed(State {}, "bo", Role.staff.rank(), db => db.names.put("ann", "Ann"))
}

test "nobody opens a race in someone else's name" {
  expect is_allowed(State {}, "ann", db => db.games.put("A", hosted_by("ann")))
  expect not is_allowed(State {}, "bo", db => db.games.put("A", hosted_by("ann")))
}

test "a race's host, road and pace never change" {
  expect not is_allowed(gathering(), "bo", db => edit_game(edit db, game => game.host_id = "bo"))
  expect not is_allowed(gathering(), "ann", db => {
    edit_game(edit db, game => game.terms.road_length = 9)
  })
}

test "a race has at most six seats, and nobody has two" {
  expect not is_allowed(gathering(), "bo", db => add_seat(edit db, "bo"))
  var full = gathering()
  for user_id in ["cy", "di", "ed", "flo"] { add_seat(edit full, user_id) }
  expect not is_allowed(full, "gus", db => add_seat(edit db, "gus"))
}

test "nobody is put in a race by someone else, and only the host adds bots" {
  bot = Seat { id: "bot", user_id: none, cloak: :green }
  expect is_allowed(gathering(), "ann", db => edit_game(edit db, game => game.seats.push(bot)))
  expect not is_allowed(gathering(), "bo", db => edit_game(edit db, game => game.seats.push(bot)))
  expect is_allowed(gathering(), "cy", db => add_seat(edit db, "cy"))
  expect not is_allowed(gathering(), each("ann", "bo"), db => add_seat(edit db, "cy"))
}

test "only the host removes someone else or calls a race off" {
  user_id = each("ann", "bo", "cy")
  removes_bo =
    is_allowed(gathering(), user_id, db => edit_game(edit db, it => it.seats.truncate(1)))
  expect removes_bo == (user_id != "cy")
  expect is_allowed(gathering(), user_id, db => db.games.remove("A")) == (user_id == "ann")
}

test "nobody chooses another's loot" {
  user_id = each("ann", "bo")
  packs = is_allowed(gathering(), user_id, db => db.loot.put(("A", "bo"), Private(user_id, 5)))
  expect packs == (user_id == "bo")
}

// Saves the race as it is after these moves, with a minute for the next.
fn put_race(edit db: State, moves: [Move]) {
  var race = Race(7, [5, 6])
  for move in moves {
    race.take_turn(move) catch _ { panic("the tests' moves are fair") }
  }

  edit_game(
    edit db,
    game => game.stage = :racing(race.round, race.turn else never, Moment.epoch() + 1m),
  )
  db.races.put("A", Private("A", SavedRace { race, seed: 0 }))
}

// Ann has walked, and it's Bo's turn.
fn racing() -> State {
  var sample = gathering()
  put_race(edit sample, [:walk])
  sample
}

test "nobody joins or leaves a race that has started" {
  expect not is_allowed(racing(), "cy", db => add_seat(edit db, "cy"))
  expect not is_allowed(racing(), "bo", db => edit_game(edit db, it => it.seats.truncate(1)))
  expect not is_allowed(racing(), "ann", db => edit_game(edit db, it => it.stage = :gathering))
  expect not is_allowed(racing(), "ann", db => db.games.remove("A"))
}

test "only the host starts a race, and a turn is its player's until it's due" {
  user_id = each("ann", "bo", "cy", "")
  starts = is_allowed(gathering(), user_id, db => put_race(edit db, []))
  moves = is_allowed(racing(), user_id, db => put_race(edit db, [:walk, :walk]))
  expect starts == (user_id == "ann") and moves == (user_id == "bo")
  moves_late = is_allowed(racing(), user_id, now: Moment.epoch() + 1m, db => {
    put_race(edit db, [:walk, :walk])
  })

  expect moves_late == (user_id is "bo" | "")
}

test "what has happened is never rewritten" {
  expect not is_allowed(racing(), "bo", db => put_race(edit db, [:plant(1), :walk]))
  expect not is_allowed(racing(), "bo", db => db.races.remove("A"))
}

test "the turn and the result on record are the race's own" {
  expect not is_allowed(racing(), "bo", db => {
    edit_game(edit db, game => game.stage = :finished([0, 6], Moment.epoch()))
  })

  expect not is_allowed(racing(), "bo", db => {
    put_race(edit db, [:walk, :walk])
    edit_game(edit db, game => game.stage = :racing(2, 1, Moment.epoch()))
  })
}

test "only a race's players talk in it, and only as themselves" {
  (user_id, speaker_id) = (each("bo", "cy"), each("ann", "bo", "cy"))
  remark = Remark { speaker_id, text: "Hello" }
  speaks = is_allowed(gathering(), user_id, db => db.remarks.put(("A", "1"), remark))
  expect speaks == (user_id == "bo" and speaker_id == "bo")
}
