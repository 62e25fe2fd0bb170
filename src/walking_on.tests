// Turns that play themselves.
import server/scenarios { kill, wait }
import ../share/rulebook { LegCount, Loot, Move, Pace, RoadLength, Terms }
import ./account { UserName, joined_as }
import ./games { GameView }
import ./home
import ./lobby { view_of }
import ./main { play }
import ./race { Race }
import ./sight { Sight }
import ./turns { Party, started }

with scenarios

// The order is drawn at random, so this tries new parties until one is drawn as it's listed.
pub fn lined_up(
  travelers: [(Str, Loot)],
  road_length: RoadLength = 7,
  pace: Pace = :leisurely,
  legs: LegCount? = none,
) -> Party {
  var batch = 0
  loop {
    players = travelers.map(((name, _)) => joined_as("{name.lower_ascii()}{batch}", UserName(name)))
    code = players[0].send(Server.lobby.open(Terms { road_length, pace, legs }))
    for i, player in players {
      player.send(Server.lobby.join(code))
      player.send(Server.lobby.pack(code, travelers[i].1))
    }

    party = started(code, players)
    if party.names == travelers.map(((name, _)) => "{name}") { return party }
    batch += 1
  }
}

// Ann has just been bitten, and round 4 begins with her turn.
pub fn after_anns_bite(her_loot: Loot = 12, legs: LegCount? = none) -> Party {
  party = lined_up([("Ann", her_loot), ("Bo", 8), ("Cy", 5)], legs: legs)
  party.play(List.filled(9, :walk))
  expect party.sight().frames.last()?.happening == :bit(0, her_loot)
  party
}

fn screen(party: Party) -> GameView { view_of(party.players[0], party.code) }
fn time_left(party: Party) -> Duration { (screen(party).turn_due else never) - Clock.now() }

fn is_waiting_for(party: Party, seat: Int, time: Duration) -> Bool {
  party.sight().turn == seat
    and not screen(party).turn_plays_itself
    and time - 5s < time_left(party) <= time
}

// The turn mustn't go before its pause is up, and has to go then.
fn expect_to_play_itself(party: Party, seat: Int, pause: Duration) {
  (left, seen) = (time_left(party), party.sight().frames.size)
  expect screen(party).turn_plays_itself and pause - 0.5s < left <= pause
  wait(left - 0.2s)
  expect party.sight().frames.size == seen
  wait(0.3s)
  expect party.sight().frames[seen].happening == :walked(seat)
}

fn hauls(party: Party) -> List<Int?> {
  (party.sight().frames.last() else never).pieces.map(piece => piece.coins)
}

test "an emptied pack and the last one home hold nobody up, and whoever could plant has a day" {
  play(() => {
    party = after_anns_bite()
    expect_to_play_itself(party, 0, 4s)
    expect is_waiting_for(party, 1, 24h)
    wait(23h)
    party.play([:walk])
    expect_to_play_itself(party, 2, 1.5s)
    expect party.sight().turn is none and hauls(party) == [some(0), some(8), some(5)]
    records = party.players.map(player => player.send(Server.home.record()))
    expect records.map(it => (it.races, it.coins)) == [(1, 0), (1, 8), (1, 5)]
  })
}

test "of sixteen turns, just the three of those who've been bitten play themselves" {
  set_time_limit(2m)
  play(() => {
    party = lined_up([("Di", 4), ("Cy", 10), ("Bo", 4), ("Ann", 11)], pace: :brisk)
    for round in 1..=4 {
      for seat, name in party.names {
        if (name, round) is ("Ann", 3 | 4) | ("Cy", 4) {
          expect_to_play_itself(party, seat, 1.5s)
        } else {
          expect is_waiting_for(party, seat, 30s)
          party.play([:walk])
        }
      }
    }

    expect party.sight().turn is none
  })
}

test "a race in which nobody is ever nearby plays itself to the end, even across a restart" {
  restart_after = each(none, some(1s), some(9s), some(20s))
  play(() => {
    party = lined_up([("Ann", 4), ("Bo", 9)], 13)
    party.play([:walk, :plant(0), :walk, :plant(0)])
    if restart_after is some(time) {
      wait(time)
      kill()
      wait(1m)
      scenarios.start([])
    }

    wait(40s)
    var by_hand = Race(13, [4, 9])
    for move in [Move.walk, :plant(0), :walk, :plant(0)] { by_hand.take_turn(move) }
    while by_hand.turn is not none { by_hand.take_turn(:walk) }
    expect party.sight() == Sight(by_hand, 0)
    expect party.sight().round == 8 and hauls(party) == [some(0), some(0)]
  })
}

test "a bitten traveler who is given a coin has their whole time again" {
  play(() => {
    party = lined_up([("Ann", 12), ("Bo", 5)], 13)
    for _ in 0..3 { party.play([:plant(1), :plant(0)]) }
    expect_to_play_itself(party, 0, 4s)
    party.play([:plant(0)])
    frame = party.sight().frames.last() else never
    expect frame.happening == :bit(1, none) and frame.pieces.map(it => it.space) == [5, 4]
    expect is_waiting_for(party, 0, 24h)
    wait(23h)
    party.play([:plant(1)])
  })
}

test "a leg can end by itself, but the camp waits, and so does the next leg's first turn" {
  play(() => {
    party = after_anns_bite(11, legs: 2)
    expect_to_play_itself(party, 0, 4s)
    party.play([:walk])
    expect_to_play_itself(party, 2, 1.5s)
    (ann, expedition) = (party.players[0], screen(party).expedition else never)
    expect expedition.most_loot == 3 and not screen(party).turn_plays_itself
    expect expedition.camp is some(camp) and 24h - 1s < camp.due - Clock.now() <= 24h
    for player in party.players[1..] { player.send(Server.lobby.pack(party.code, 3, 2)) }
    wait(23h)
    expect ann.send(Server.home.open_races())[0].status == :time_to_pack
    ann.send(Server.lobby.pack(party.code, 3, 2))
    expect is_waiting_for(party, 0, 24h)
  })
}

// Ann, who moves first on leg 2, plants three coins on Cy, who keeps beside her.
test "a pack that its owner has emptied plays itself only if their hoard shows it" {
  first_loot = Loot(each(10, 11))
  play(() => {
    party = lined_up([("Ann", first_loot), ("Bo", 8), ("Cy", 5)], 25, legs: 2)
    party.walk_home()
    for player in party.players { player.send(Server.lobby.pack(party.code, 3, 2)) }
    second_leg = turns.seated(party.code, party.players)
    for _ in 0..3 { second_leg.play([:plant(1), :plant(2), :walk]) }
    if first_loot == 11 {
      expect_to_play_itself(second_leg, 0, 4s)
    } else {
      expect is_waiting_for(second_leg, 0, 24h)
    }
  })
}

test "a walk that's sent for a turn that plays itself is that walk, or else is refused" {
  lateness = Duration.from_ms(each(-1000, -20, -1, 0, 1, 20, 1000))
  play(() => {
    party = after_anns_bite()
    party.play([:walk, :walk])
    wait(time_left(party) + lateness)
    reply = party.players[2].post_call(Server.turns.move(party.code, 4, :walk))
    if reply.status() == 200 {
      expect lateness < 1s
    } else {
      expect lateness >= 0s and reply.contains("The race isn't under way.")
    }

    wait(5s)
    expect party.sight().frames.filter(it => it.round == 4).map(it => it.happening)
      == [:walked(0), :walked(1), :walked(2)]
  })
}

test "a turn plays itself once, even if the server crashes or its disk fails" {
  set_time_limit(2m)
  play(() => {
    party = after_anns_bite()
    simulate(() => {
      wait(3.9s)
      _ = party.players[0].post_call(Server.turns.move(party.code, 4, :walk))
      wait(1s)
    })

    wait(1m)
    expect party.sight().frames.filter(it => it.round == 4).map(it => it.happening) == [:walked(0)]
  })
}
