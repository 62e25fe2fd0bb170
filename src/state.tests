// These tests break each rule in `State.rules` on purpose. The mutations never do, so nothing else
// would notice if a rule were weakened or removed.
import ../share/rulebook { Terms }
import ./game { Seat }

fn hosted_by(host_id: Str) -> Game {
  Game {
    host_id,
    terms: Terms { road_length: 7, pace: :brisk },
    seats: [Seat { user_id: host_id, cloak: :red }],
    opened_at: Moment.epoch(),
  }
}

// Ann is hosting the race whose code is "A".
fn gathering() -> State {
  var sample = State {}
  sample.games.put("A", hosted_by("ann"))
  sample
}

fn edit_game(edit db: State, change: fn(edit Game)) { _ = db.games.update("A", change) }

fn is_allowed(before: State, user_id: Str, role: Int = 0, make_edit: fn(edit State)) -> Bool {
  var after = copy before, tx = saved_state.fake_tx(user_id, Moment.epoch(), role)
  make_edit(edit after)
  saved_state.run_rules(before, after, edit tx)
  tx.broken_rule is none
}

test "only staff can set someone else's name" {
  expect is_allowed(State {}, "ann", db => db.names.put("ann", "Ann"))
  expect not is_allowed(State {}, "bo", db => db.names.put("ann", "Ann"))
  expect is_allowed(State {}, "bo", Role.staff.rank(), db => db.names.put("ann", "Ann"))
}

test "nobody opens a race in someone else's name" {
  expect is_allowed(State {}, "ann", db => db.games.put("A", hosted_by("ann")))
  expect not is_allowed(State {}, "bo", db => db.games.put("A", hosted_by("ann")))
}

test "a race's host, road and pace never change" {
  expect not is_allowed(gathering(), "bo", db => edit_game(edit db, game => game.host_id = "bo"))
  expect not is_allowed(gathering(), "ann", db => {
    edit_game(edit db, game => game.terms.road_length = 9)
  })
}
