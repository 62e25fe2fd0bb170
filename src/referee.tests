// These play one race in two worlds, which differ only in what Bo packed, and compare what Ann can
// then be sent.
import ../share/rulebook { Cloak, RoadLength, Terms }

const now = Moment.epoch()

// Ann and Bo race a bot.
fn gathering(road_length: RoadLength, ann_loot: Loot?, bo_loot: Loot) -> State {
  var db = State {}
  players: [Text?] = [some("ann"), some("bo"), none]
  seats = List.filled_by(3, i => Seat { id: "{i}", user_id: players[i], cloak: Cloak.all[i] })
  terms = Terms { road_length, pace: :brisk }
  db.games.put("A", Game { host_id: "ann", terms, seats, opened_at: now })
  if ann_loot is some(loot) { db.loot.put(("A", "ann"), Private("ann", loot)) }
  db.loot.put(("A", "bo"), Private("bo", bo_loot))
  db
}

fn game_in(db: State) -> Game { db.games.get("A") else never }

fn started(road_length: RoadLength, ann_loot: Loot?, bo_loot: Loot, seed: Int) -> State {
  var db = gathering(road_length, ann_loot, bo_loot)
  set_off(edit db, "A", game_in(db), seed, now)
  db
}

fn seen_by_ann(db: State) -> Sight {
  Sight(load(db, "A").race, game_in(db).seat_of("ann") else never)
}

fn bot_seat(db: State) -> Int {
  game_in(db).seats.find_where(it => it.user_id is none) else never
}

test "a bot's first deadline is the same whether or not the chest is following it" {
  var seed = 0
  loop {
    tried = started(7, 3, 3, seed)
    if bot_seat(tried) == 0 and load(tried, "A").race.loots()[0] == 7 { break }
    seed += 1
  }

  (poor, rich) = (started(7, 3, 3, seed), started(7, 3, 12, seed))
  expect load(poor, "A").race.road.quarry() == 0 and load(rich, "A").race.road.quarry() != 0
  expect game_in(poor) == game_in(rich) and seen_by_ann(poor) == seen_by_ann(rich)
  expect game_in(poor).stage == :racing(1, 0, now + 1.5s)
}

test "one player's loot changes neither a bot's, nor what the host is told of a refused start" (
  loots: [Loot; 2],
  seed: Int,
) {
  (one, other) = (started(7, 5, loots[0], seed), started(7, 5, loots[1], seed))
  seat = bot_seat(one)
  expect Sight(load(one, "A").race, seat) == Sight(load(other, "A").race, seat)
  expect started(7, none, loots[0], seed) fails first
    and started(7, none, loots[1], seed) fails second
    and first.message == second.message
}

test "for as long as the moves and bites look alike, so do the turns and their deadlines" (
  road_length: RoadLength,
  loots: [Loot; 3],
  seed: Int,
) {
  var one = started(road_length, loots[0], loots[1], seed)
  var other = started(road_length, loots[0], loots[2], seed)
  expect seen_by_ann(one) == seen_by_ann(other)
  while seen_by_ann(one) == seen_by_ann(other) and seen_by_ann(one).turn is not none {
    expect game_in(one) == game_in(other)
    play_unattended(edit one, "A", game_in(one), now)
    play_unattended(edit other, "A", game_in(other), now)
  }
}

// ## At camp

// Ann and Bo packed 12 and 8 for the first of three legs, so they may now pack up to 6 and 10.
fn camping(seed: Int, bo_loot: Loot?) -> State {
  var db = gathering(7, 12, 8), game = game_in(db)
  game.terms.legs = 3
  set_off(edit db, "A", game, seed, now)
  while game_in(db).stage is :racing(_, _, _) { play_unattended(edit db, "A", game_in(db), now) }
  if bo_loot is some(loot) { db.loot.put(("A", "bo"), Private("bo", loot)) }
  db
}

fn on_second_leg(seed: Int, bo_loot: Loot?) -> State {
  var db = camping(seed, bo_loot)
  break_camp(edit db, "A", game_in(db), now)
  db
}

test "any amount that a hoard allows may be drawn, and no other" {
  drawn = List.filled_by(40, seed => {
    db = on_second_leg(seed, 4)
    expect game_in(db).drawn_ids == ["ann"]
    load(db, "A").race.loots()[seen_by_ann(db).seat]
  })

  expect Set.of(drawn).size == 4 and drawn.min() == 3 and drawn.max() == 6
}

test "one player's loot changes neither what's drawn for another, nor a bot's" {
  seed = each(0..8)
  (one, other) = (on_second_leg(seed, 3), on_second_leg(seed, 10))
  seat = bot_seat(one)
  expect game_in(one) == game_in(other) and seen_by_ann(one) == seen_by_ann(other)
  expect Sight(load(one, "A").race, seat) == Sight(load(other, "A").race, seat)
}

// ## Turns that play themselves

test "a bot's turn is never said to play itself, and a person's takes a bot's pause" (seed: Int) {
  var db = started(7, 3, 12, seed)
  while game_in(db).stage is :racing(_, seat, due) {
    (game, race) = (game_in(db), load(db, "A").race)
    expect not (game.is_bot(seat) and game.turn_plays_itself)
    is_unattended = game.is_bot(seat) or game.turn_plays_itself
    expect due - now == if is_unattended { unattended_pause(race) } else { 30s }
    play_unattended(edit db, "A", game, now)
  }

  expect not game_in(db).turn_plays_itself
}
