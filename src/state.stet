// What the server saves, and the rules that it follows. Rows are held in memory, and each change is
// synced to a log on disk before the reply is sent.
import server/members
import server/private_rows { Private }
import server/saved_state
import server/store
import ../share/name_rules { SavedName }
import ../share/rulebook { Loot }
import ./game { Game, Seat }
import ./race { Race }
import ./roles { Role }
import ./rules

// A form shows the message that follows the `where`.
pub type RemarkText = Text
  where not it.is_blank() and it.char_count() <= 200, "Say something, in up to 200 characters."

pub data Remark { speaker_id: Text, text: RemarkText }

pub const max_remarks = 100  // for each race

// The bots' choices come from the seed, so it's as secret as their loot.
pub data SavedRace { race: Race, seed: Int }

// This tells the camps' timer from the turns'.
pub data CampClock {}

pub data GameIndexes {
  player: store.Index<Text>,
  unfinished_host: store.Index<Text>,
  turn_due: store.Due,
  camp_due: store.Due<CampClock>,
}

pub GameIndexes is store.Indexes<Text, Game> {
  fn add_keys(edit self, _code: Text, game: Game) {
    claim every id: Text {
      @player.has(id) == ((old @player).has(id) or any seat in game.seats { seat.user_id == id })
    }

    for seat in game.seats {
      if seat.user_id is some(user_id) { @player.add(user_id) }
    }

    if game.stage is not :finished(_, _) { @unfinished_host.add(game.host_id) }
    if game.stage is :racing(_, _, due) { @turn_due.add(due) }
    if game.stage is :camping(due) { @camp_due.add(due) }
  }
}

pub type State {
  // By user id. Show these to others, and not email addresses.
  pub names: store.Table<Text, SavedName> = store.Table(),
  pub games: store.Table<Text, Game, store.InMemory, GameIndexes> = store.Table(),  // by code

  // What each player has packed, by the race's code and their id. They own the row.
  pub loot: store.Table<(Text, Text), Private<Loot>> = store.Table(),

  // The races that have started, with every pack's total. A row's key and its owner are its code.
  // An expedition's row is its latest leg.
  pub races: store.Table<Text, Private<SavedRace>> = store.Table(),

  // An expedition's other legs, by its code and their number. They're over, so their packs are
  // open.
  pub earlier_legs: store.Table<(Text, Int), Race> = store.Table(),
  pub remarks: store.Table<(Text, Text), Remark> = store.Table(),  // by code and id
}

pub State is store.Tables

// A bot's loot is chosen as it sets off, so it's always ready.
pub fn State.is_packed(self, code: Str, seat: Seat) -> Bool {
  seat.user_id.map(id => @loot.has((code, id))) else true
}

pub fn State.unpacked_ids(self, code: Str, game: Game) -> List<Text> {
  claim result.is_empty() == every seat in game.seats { @is_packed(code, seat) }

  game.seats.filter_map(seat => if @is_packed(code, seat) { none } else { copy seat.user_id })
}

// Claims read the tables through these. They never run, so they may look inside a private row.
pub spec fn State.saved_race(self, code: Str) -> SavedRace? {
  (try @races.row(code)).read(private_rows.read_as(code))
}

pub spec fn State.race(self, code: Str) -> Race? { @saved_race(code)?.race }

pub spec fn State.has_player(self, code: Str, user_id: Str) -> Bool {
  @games.row(code) is some(game) and any seat in game.seats { seat.user_id == user_id }
}

pub spec fn State.is_gathering(self, code: Str) -> Bool { @games.row(code)?.stage == :gathering }

pub spec fn State.is_invited(self, code: Str, user_id: Str) -> Bool {
  @games.row(code) is some(game) and game.stage is :gathering and not game.barred_ids.has(user_id)
}

pub const database = saved_state.Database<State>.new()

// Users sign in with an email address that they've shown is theirs. Their session is in a cookie.
pub const store_options: saved_state.Options = saved_state.Options {
  members: members.Options {
    token_transport: :cookie,
    names: :confirmed_emails,
    // So that an admin who leaves can be removed by another. Any admin can then demote or disable
    // the rest, so say that in your README.
    top_role: Role.admin.rank(),
  },
}

pub State is saved_state.Stored {
  keeps_members = true
  keeps_jobs = true
  staff_role = Role.staff.rank()  // The lowest rank for an export that takes `Staff`.

  // This runs after every change, whichever mutation, job or sign-up made it. If a rule is broken,
  // nothing is saved.
  fn rules(before: State, after: State, edit tx: saved_state.Tx) {
    // A new table won't compile until it's listed here.
    State { names, games, loot: _, races: _, earlier_legs: _, remarks: _ } = after

    only_own_name = names.all_changes(before.names, (member_id, _, _) => member_id == tx.user_id)
    tx.guard_rule(
      "only staff can set someone else's name",
      only_own_name or tx.role >= Role.staff.rank(),
    )

    // This function needs a `proved require` of its own, so that Stet passes those of the functions
    // below on to each change, and doesn't try to prove them here.
    is_own_race = games.all_new_values(before.games, game => game.host_id, id => id == tx.user_id)
    kept_is_own_race = tx.keeps_rule("nobody opens a race in someone else's name", is_own_race)
    proved require kept_is_own_race

    guard_parties(before, after, edit tx)
    guard_loot(before, after, edit tx)
    guard_play(before, after, edit tx)
    guard_hoards(before, after, edit tx)
    guard_deadlines(before, after, edit tx)
    guard_talk(before, after, edit tx)
  }
}

// ## Who is in a race, and on what terms

fn guard_parties(before: State, after: State, edit tx: saved_state.Tx) {
  State { games, .. } = after

  terms_stay = games.all_changes(before.games, (_, was, now) => rules.keeps_terms(was, now))
  kept_terms_stay = tx.keeps_rule("a race's host, road, pace and legs never change", terms_stay)
  proved require kept_terms_stay

  fair_party = games.all_changes(before.games, (_, was, now) => rules.stays_fair(was, now))
  kept_fair_party = tx.keeps_rule("a race has at most six seats, and nobody has two", fair_party)
  proved require kept_fair_party

  own_cloak =
    games.all_changes(before.games, (_, was, now) => rules.keeps_cloaks_distinct(was, now))
  kept_own_cloak = tx.keeps_rule("no two travelers in a race wear the same color", own_cloak)
  proved require kept_own_cloak

  willing = games.all_changes(before.games, (_, was, now) => {
    rules.only_seats_self(was, now, tx.user_id)
  })

  kept_willing =
    tx.keeps_rule("nobody is put in a race by someone else, and only the host adds bots", willing)
  proved require kept_willing

  seats_stay = games.all_changes(before.games, (_, was, now) => {
    rules.only_host_unseats(was, now, tx.user_id)
  })

  kept_seats_stay =
    tx.keeps_rule("only the host removes someone else or calls a race off", seats_stay)
  proved require kept_seats_stay

  removal_bars = games.all_changes(before.games, (_, was, now) => {
    rules.bars_the_removed(was, now, tx.user_id) and rules.only_host_bars(was, now, tx.user_id)
  })

  kept_removal_bars =
    tx.keeps_rule("whoever is removed is barred, and only the host bars anyone", removal_bars)
  proved require kept_removal_bars

  bars_last = games.all_changes(before.games, (_, was, now) => {
    rules.keeps_bars(was, now) and rules.keeps_barred_out(was, now)
  })

  kept_bars_last =
    tx.keeps_rule("whoever is barred from a race never has a seat in it again", bars_last)
  proved require kept_bars_last

  party_is_fixed =
    games.all_changes(before.games, (_, was, now) => rules.keeps_party_and_order(was, now))
  kept_party_is_fixed = tx.keeps_rule(
    "after the start the party is fixed, and its order changes only as a leg starts",
    party_is_fixed,
  )
  proved require kept_party_is_fixed
}

// ## Loot that's waiting for a start

fn guard_loot(before: State, after: State, edit tx: saved_state.Tx) {
  State { games, loot, .. } = after

  own_loot = loot.all_changes(before.loot, (key, _, packed) => {
    packed is none or (packed?.owner == tx.user_id and key.1 == tx.user_id)
  })

  kept_own_loot = tx.keeps_rule("nobody chooses another's loot", own_loot)
  proved require kept_own_loot

  loot_stays = loot.all_changes(before.loot, (key, _, packed) => {
    packed is not none or rules.may_unpack(before.games.get(key.0), games.get(key.0), key.1)
  })

  kept_loot_stays =
    tx.keeps_rule("loot stays packed for as long as its owner is waiting to start", loot_stays)
  proved require kept_loot_stays
}

// ## Starts and turns
// Each change to a race's row is one or the other. Breaking camp is a start.

fn guard_play(before: State, after: State, edit tx: saved_state.Tx) {
  State { games, races, earlier_legs, .. } = after

  in_turn = races.all_changes(before.races, (code, _, _) => {
    rules.may_advance(before.games.get(code), tx.user_id, tx.now)
  })

  kept_in_turn =
    tx.keeps_rule("only the host starts a race, and a turn is its player's until it's due", in_turn)
  proved require kept_in_turn

  as_packed = races.all_changes(before.races, (code, was, now) => {
    not rules.is_a_start(before, code, was)
      or rules.starts_as_packed(before, code, games.get(code), now, tx.user_id)
  })

  kept_as_packed = tx.keeps_rule(
    "a race starts at the gate of the host's road, with the loot that each player packed",
    as_packed,
  )
  proved require kept_as_packed

  history_stays = races.all_changes(before.races, (code, was, now) => {
    rules.keeps_history(before, after, code, was, now)
  })
    and earlier_legs.all_changes(before.earlier_legs, (key, was, _) => {
      was is none
        and rules.ended_leg(before, key.0)?.0 == key.1
        and rules.keeps_leg(before, after, key.0)
    })

  kept_history_stays = tx.keeps_rule("what has happened is never rewritten", history_stays)
  proved require kept_history_stays

  // A start has no move in it for these two to judge. `as_packed` has fixed the whole of its race.
  one_turn = races.all_changes(before.races, (code, was, now) => {
    rules.is_a_start(before, code, was) or rules.takes_one_turn(was, now)
  })

  kept_one_turn = tx.keeps_rule("a change takes one turn, by a fair move", one_turn)
  proved require kept_one_turn

  own_move = races.all_changes(before.races, (code, was, now) => {
    rules.is_a_start(before, code, was)
      or rules.is_own_move(before.games.get(code), was, now, tx.user_id)
  })

  kept_own_move = tx.keeps_rule("a person's move is their own, or a walk by the clock", own_move)
  proved require kept_own_move

  in_step = races.all_changes(
    before.races,
    (code, _, race) => rules.are_in_step(games.get(code), race),
  )
    and games.all_changes(before.games, (code, was, now) => {
      rules.stands_still(was, now) or rules.are_in_step(now, races.get(code))
    })

  kept_in_step = tx.keeps_rule("the turn and the result on record are the race's own", in_step)
  proved require kept_in_step
}

// ## An expedition's hoards and totals

fn guard_hoards(before: State, after: State, edit tx: saved_state.Tx) {
  State { games, races, .. } = after

  true_tallies = games.all_changes(before.games, (code, was, now) => {
    rules.keeps_tallies(was, now, after, code)
  })

  kept_true_tallies = tx.keeps_rule(
    "hoards and totals change only as a leg ends, by what each traveler packed and brought home",
    true_tallies,
  )
  proved require kept_true_tallies

  enough =
    races.all_changes(before.races, (code, _, _) => rules.keeps_hoards_enough(before, after, code))
  kept_enough = tx.keeps_rule("a hoard always has enough for the legs to come", enough)
  proved require kept_enough
}

// ## Deadlines, and turns that play themselves

fn guard_deadlines(before: State, after: State, edit tx: saved_state.Tx) {
  State { games, races, .. } = after

  due_stays = games.all_changes(before.games, (code, was, now) => {
    rules.stands_still(was, now) or races.get(code) != before.races.get(code)
  })

  kept_due_stays = tx.keeps_rule(
    "a waiting turn or camp keeps its deadline, and whether it plays itself",
    due_stays,
  )
  proved require kept_due_stays

  whole_time =
    races.all_changes(before.races, (code, _, _) => rules.gives_whole_time(games.get(code), tx.now))

  kept_whole_time = tx.keeps_rule(
    "a turn or a camp gets its whole time, or a few seconds if it's a bot's or plays itself",
    whole_time,
  )
  proved require kept_whole_time

  choice_stays = races.all_changes(before.races, (code, _, race) => {
    rules.leaves_the_choice(games.get(code), race)
  })

  kept_choice_stays =
    tx.keeps_rule("a turn on which its player could plant never plays itself", choice_stays)
  proved require kept_choice_stays
}

// ## The talk

fn guard_talk(before: State, after: State, edit tx: saved_state.Tx) {
  State { games, remarks, .. } = after

  own_words = remarks.all_changes(before.remarks, (key, _, remark) => {
    said = remark else return true
    said.speaker_id == tx.user_id and games.get(key.0)?.has_player(tx.user_id) == true
  })

  kept_own_words =
    tx.keeps_rule("only a race's players talk in it, and only as themselves", own_words)
  proved require kept_own_words

  words_stay = remarks.all_changes(before.remarks, (key, was, now) => {
    was is none
      or (now is none and (not games.has(key.0) or remarks.count_under(key.0) >= max_remarks))
  })

  kept_words_stay = tx.keeps_rule(
    "a remark is never changed, and only goes with its race or when the talk is full",
    words_stay,
  )
  proved require kept_words_stay
}
