// The proof that the server's replies give no secret away. Each function asks for a reply, changes
// a secret in the tables, and asks again. None of this runs.
import calls { CallError }
import error
import server/backend { Tx, User }
import server/private_rows { Private }
import ../share/rulebook { Loot, Move }
import ./access
import ./game { Game }
import ./games { GameView, LegView, party_of }
import ./home { OpenRace, Record }
import ./naming { traveler_names }
import ./sight { races_match, secrets_stay_hidden }
import ./state { SavedRace, State }
import ./talk { Said }
import ./turns

// Every query that reads a race's rows. Add a case for each new one.
pub type Query =
  | race(code: Text)
  | leg(code: Text, leg: Int)
  | open_races
  | record
  | talk(code: Text)

type Reply =
  | race(GameView)
  | leg(LegView)
  | open_races(List<OpenRace>)
  | record(Record)
  | talk(List<Said>)

fn reply_to(user: User, db: State, query: Query) -> Reply {
  match query {
    :race(code) => :race(games.one(user, db, code))
    :leg(code, leg) => :leg(games.earlier_leg(user, db, code, leg))
    :open_races => :open_races(home.open_races(user, db))
    :record => :record(home.record(user, db))
    :talk(code) => :talk(talk.heard(user, db, code))
  }
}

// A refusal could name a secret too.
type Outcome<T, E> = replied(T) | refused(E)

fn outcome<T, E>(call: fn() -> T fails E) -> Outcome<T, E> {
  :replied(call() catch refusal { return :refused(refusal) })
}

// Everyone may know that someone has packed, but nobody else learns how much.
pub fn loot_stays_hidden(
  edit db: State,
  user: User,
  query: Query,
  code: Str,
  packer_id: Str,
  other_loot: Loot,
) -> ProofOnly<Bool> fails nothing {
  require packer_id != user.id and db.loot.has((code, packer_id))
  claim result

  before = outcome(() => reply_to(user, db, query))
  db.loot.put((code, packer_id), Private(packer_id, other_loot))
  prove every asked: Text {
    every game: Game {
      party_of(db, user, asked, game) == party_of(old db, user, asked, game)
    }
  }

  after = outcome(() => reply_to(user, db, query))
  proof_only(identical(before, after))
}

// The seeds may differ. If the user has no seat, so may everything else.
spec fn differ_only_in_secret(
  db: State,
  user_id: Str,
  code: Str,
  one: SavedRace,
  other: SavedRace,
) -> Bool {
  game = db.games.row(code) else return true
  every i, seat in game.seats {
    if seat.user_id == user_id { races_match(one.race, other.race, i) }
  }
}

pub fn race_stays_hidden(
  edit db: State,
  user: User,
  query: Query,
  code: Str,
  one: SavedRace,
  other: SavedRace,
) -> ProofOnly<Bool> fails nothing {
  proved require differ_only_in_secret(db, user.id, code, one, other)
  claim result

  db.races.put(code, Private(code, one))
  before = outcome(() => reply_to(user, db, query))
  spec earlier = db
  db.races.put(code, Private(code, other))
  prove every game: Game { traveler_names(db, game) == traveler_names(earlier, game) }
  prove every asked: Text {
    every game: Game {
      party_of(db, user, asked, game) == party_of(earlier, user, asked, game)
    }
  }

  if db.games.get(code)?.seat_of(user.id) is some(own_seat) {
    proof secrets_stay_hidden(one.race, other.race, own_seat)
  }

  after = outcome(() => reply_to(user, db, query))
  prove if query is :race(_) { identical(before, after) }
  proof_only(identical(before, after))
}

// `other` is the same race that has started, but its deadline may differ, and so may whether its
// turn plays itself.
spec fn differ_only_in_timing(one: Game, other: Game) -> Bool {
  other == Game { ..one, stage: other.stage, turn_plays_itself: other.turn_plays_itself }
    and match (one.stage, other.stage) {
      (:racing(_, _, _), :racing(_, _, _)) | (:camping(_), :camping(_)) => true
      else => one.stage == other.stage and one.stage is not :gathering
    }
}

// A turn's deadline may rest on what only the race's people know. Anyone else gets the same replies
// whatever it is, and is refused the race itself.
pub fn turn_stays_hidden(
  edit db: State,
  user: User,
  query: Query,
  code: Text,
  one: Game,
  other: Game,
) -> ProofOnly<Bool> fails nothing {
  proved require not one.has_player(user.id) and differ_only_in_timing(one, other)
  claim result

  db.games.put(code, one)
  before = outcome(() => reply_to(user, db, query))
  spec earlier = db
  db.games.put(code, other)
  prove every game: Game { traveler_names(db, game) == traveler_names(earlier, game) }
  prove every asked: Text {
    every game: Game {
      party_of(db, user, asked, game) == party_of(earlier, user, asked, game)
    }
  }

  // The race is in neither list of the user's, and the rest come in the order of their codes.
  proof same_members_sorted(
    access.games_of(db, user.id),
    access.games_of(earlier, user.id),
    (a, b) => a.0 < b.0,
  )

  after = outcome(() => reply_to(user, db, query))
  prove if query is :race(_) { identical(before, after) }
  prove if query is :leg(_, _) { identical(before, after) }
  prove if query is :talk(_) { identical(before, after) }
  prove if query is :open_races | :record { identical(before, after) }
  proof_only(identical(before, after) and (query != :race(code) or before is :refused(_)))
}

// Nobody can probe a pack by trying moves, and seeing which are refused and why.
pub fn refused_move_tells_nothing(
  db: State,
  edit tx: Tx,
  code: Text,
  round: Int,
  move: Move,
  leg: Int,
  one: SavedRace,
  other: SavedRace,
) -> ProofOnly<Bool> fails nothing {
  proved require differ_only_in_secret(db, tx.user_id, code, one, other)
  claim result

  before = try_move(copy db, edit tx, code, round, move, leg, one)
  after = try_move(copy db, edit tx, code, round, move, leg, other)
  proof_only(identical(before, after))
}

// Nor can someone with no seat learn a race's deadline by trying a move, in that race or another.
pub fn refused_move_hides_the_turn(
  edit db: State,
  edit tx: Tx,
  asked: Text,
  round: Int,
  move: Move,
  leg: Int,
  code: Text,
  one: Game,
  other: Game,
) -> ProofOnly<Bool> fails nothing {
  proved require not one.has_player(tx.user_id) and differ_only_in_timing(one, other)
  claim result

  db.games.put(code, one)
  before = verdict_on(copy db, edit tx, asked, round, move, leg)
  db.games.put(code, other)
  after = verdict_on(copy db, edit tx, asked, round, move, leg)
  proof_only(identical(before, after))
}

type Verdict = accepted | refused(CallError) | failed(error.Error)

fn try_move(
  take db: State,
  edit tx: Tx,
  code: Text,
  round: Int,
  move: Move,
  leg: Int,
  saved: SavedRace,
) -> Verdict {
  db.races.put(code, Private(code, saved))
  verdict_on(db, edit tx, code, round, move, leg)
}

fn verdict_on(
  take db: State,
  edit tx: Tx,
  code: Text,
  round: Int,
  move: Move,
  leg: Int,
) -> Verdict {
  // allow(lost-edit): each try is a dry run on its own copy.
  turns.move(edit db, edit tx, code, round, move, leg) catch failure {
    return match failure {
      CallError(refusal) => :refused(refusal)
      error.Error(fault) => :failed(fault)
    }
  }

  :accepted
}
