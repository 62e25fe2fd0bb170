// A race's screen, as one person may see it.
import json { Json }
import server/backend { Now, User }
import ../share/name_rules { can_be_seen }
import ../share/rulebook { Cloak, Loot, Terms }
import ./access
import ./game { Game, Seat, hauled_on, packed_on }
import ./naming
import ./rematch
import ./sight { Sight }
import ./state { State }

pub data Companion {
  key id: Text,  // of their seat
  name: Text,
  cloak: Cloak,
  is_me: Bool,
  is_bot: Bool,
  is_packed: Bool,
}

pub type Scene = invitation | lobby(my_loot: Loot?) | road(sight: Sight)

// A traveler's part in an expedition, as of its last finished leg.
pub data Standing { hoard: Int, hauls: List<Int>, total: Int }

// `order` lists the seats as they'll move in the coming leg.
pub data Camp { due: Moment, order: List<Int>, my_loot: Loot? }

pub data Expedition {
  leg: Int,
  standings: List<Standing>,  // by seat
  most_loot: Loot,            // that the viewer may pack for this leg
  camp: Camp?,
  was_my_loot_drawn: Bool,  // for the latest leg that has started
}

// A reply keeps the name that it has always had.
pub Expedition is Json { standings as "accounts" }

pub data GameView {
  code: Text,
  host: Text,
  am_host: Bool,
  terms: Terms,
  party: List<Companion>,  // by seat
  scene: Scene,
  turn_due: Moment?,
  turn_plays_itself: Bool,
  rematch_host: Text?,
  expedition: Expedition?,  // only for its players
}

export query one(user: User, db: State, code: Text) -> GameView {
  claim succeeds == (db.is_invited(code, user.id) or db.has_player(code, user.id))
  claim if succeeds { is_own_scene(result.scene, db, user.id, code) }
  claim if succeeds { shows_standings(result.expedition, db, user.id, code) }

  game = access.visible_game(db, user.id, code)
  GameView {
    code,
    host: naming.name_in(db, game, game.host_id),
    am_host: game.host_id == user.id,
    terms: game.terms,
    party: party_of(db, user, code, game),
    scene: scene_of(db, user, code, game),
    turn_due: if game.stage is :racing(_, _, due) { due } else { none },
    turn_plays_itself: game.turn_plays_itself,
    rematch_host: rematch.waiting(db, game)
      .map(((_, next)) => naming.name_in(db, game, next.host_id)),
    expedition: expedition_of(db, user, code, game),
  }
}

spec fn is_own_scene(scene: Scene, db: State, user_id: Str, code: Str) -> Bool {
  seat = db.games.row(code)?.seat_of(user_id) else return scene is :invitation
  race = db.race(code) else return scene is :lobby(_)
  scene == :road(Sight(race, seat))
}

fn expedition_of(db: State, user: User, code: Str, game: Game) -> Expedition? {
  if not game.terms.is_expedition() { return none }
  own_seat = try game.seat_of(user.id)
  Expedition {
    leg: game.leg(),
    standings: game.seats.map(seat => standing_of(game, seat.cloak)),
    most_loot: game.most_loot(game.seats[own_seat].cloak),
    camp: camp_of(db, user, code, game),
    was_my_loot_drawn: game.drawn_ids.has(user.id),
  }
}

fn camp_of(db: State, user: User, code: Str, game: Game) -> Camp? {
  :camping(due) = game.stage else return none
  Camp {
    due,
    order: game.coming_order().map(seat => game.seats.find(seat) else panic("it's the same party")),
    my_loot: access.own_loot(db, user, code),
  }
}

fn standing_of(game: Game, cloak: Cloak) -> Standing {
  Standing {
    hoard: game.hoard(cloak),
    hauls: game.finished_legs.map(leg => leg.tally(cloak).haul),
    total: game.total(cloak),
  }
}

spec fn shows_standings(shown: Expedition?, db: State, user_id: Str, code: Str) -> Bool {
  game = db.games.row(code) else return false
  expedition = shown else return game.terms.legs is none or not db.has_player(code, user_id)
  db.has_player(code, user_id)
    and expedition.standings.size == game.seats.size
    and every i, seat in game.seats {
      expedition.standings[i].hoard
          == 7 * (game.terms.legs else 1) - packed_on(game.finished_legs, seat.cloak)
        and expedition.standings[i].total == hauled_on(game.finished_legs, seat.cloak)
    }
}

// One leg, as one of its players sees it. The party is by seat, in that leg's order of turns.
pub data LegView { leg: Int, party: List<Companion>, sight: Sight }

// `one` has the latest leg that has started, and this has those before it.
export query earlier_leg(user: User, db: State, code: Text, leg: Int) -> LegView {
  claim succeeds == (db.has_player(code, user.id) and db.earlier_legs.row((code, leg)) is not none)

  (game, race) = access.earlier_leg(db, user.id, code, leg)
  companions = party_of(db, user, code, game)
  party = game.finished_legs[leg - 1].tallies.map(tally => {
    companions.first_where(it => it.cloak == tally.cloak) else panic("it's the same party")
  })

  seat = party.find_where(it => it.is_me) else panic("a player runs each leg")
  LegView { leg, party, sight: Sight(race, seat) }
}

export query clock(_user: User, now: Now) -> Moment { now }

fn scene_of(db: State, user: User, code: Str, game: Game) -> Scene {
  if access.sight(db, user, code) is some(seen) { return :road(seen) }
  if game.has_player(user.id) { :lobby(access.own_loot(db, user, code)) } else { :invitation }
}

pub fn party_of(db: State, user: User, code: Str, game: Game) -> List<Companion> {
  claim every companion in result { can_be_seen(companion.name) }
  claim if game.has_distinct_cloaks() {
    every i, one in result {
      every j, other in result { i == j or one.name != other.name }
    }
  }

  names = naming.traveler_names(db, game)
  List.filled_by(names.size, i => companion_of(db, user, code, game.seats[i], names[i]))
}

fn companion_of(db: State, user: User, code: Str, seat: Seat, name: Str) -> Companion {
  Companion {
    id: seat.id,
    name,
    cloak: seat.cloak,
    is_me: seat.user_id == user.id,
    is_bot: seat.user_id is none,
    is_packed: db.is_packed(code, seat),
  }
}
