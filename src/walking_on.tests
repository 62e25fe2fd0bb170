// Turns that play themselves.
import server/scenarios { kill, wait }
import ../share/rulebook { LegCount, Loot, Move }
import ./home
import ./main { play }
import ./party { Party, lined_up }
import ./race { Race }
import ./sight { Sight }
import ./lobby
import ./turns

with scenarios

// Ann has just been bitten, and round 4 begins with her turn.
pub fn after_anns_bite(her_loot: Loot = 12, legs: LegCount? = none) -> Party {
  party = lined_up("Ann Bo Cy", [her_loot, 8, 5], pace: :leisurely, legs: legs)
  party.walk(9)
  expect party.sight_in_seat(0).frames.last()?.happening == :bit(0, her_loot)
  party
}

fn time_left(party: Party) -> Duration { (party.view().turn_due else never) - Clock.now() }

fn is_waiting_for(party: Party, seat: Int, time: Duration) -> Bool {
  party.sight_in_seat(0).turn == seat
    and not party.view().turn_plays_itself
    and time - 5s < time_left(party) <= time
}

// The turn mustn't go before its pause is up, and has to go then.
fn expect_to_play_itself(party: Party, seat: Int, pause: Duration) {
  (left, seen) = (time_left(party), party.sight_in_seat(0).frames.size)
  expect party.view().turn_plays_itself and pause - 0.5s < left <= pause
  wait(left - 0.2s)
  expect party.sight_in_seat(0).frames.size == seen
  wait(0.3s)
  expect party.sight_in_seat(0).frames[seen].happening == :walked(seat)
}

fn hauls(party: Party) -> List<Int?> {
  (party.sight_in_seat(0).frames.last() else never).pieces.map(piece => piece.coins)
}

test "an emptied pack and the last one home hold nobody up, and whoever could plant has a day" {
  play(() => {
    party = after_anns_bite()
    expect_to_play_itself(party, 0, 4s)
    expect is_waiting_for(party, 1, 24h)
    wait(23h)
    party.walk(1)
    expect_to_play_itself(party, 2, 1.5s)
    expect party.sight_in_seat(0).turn is none and hauls(party) == [some(0), some(8), some(5)]
    records = party.players.map(player => player.send(Server.home.record()))
    expect records.map(it => (it.races, it.coins)) == [(1, 0), (1, 8), (1, 5)]
  })
}

test "of sixteen turns, just the three of those who've been bitten play themselves" {
  set_time_limit(2m)
  play(() => {
    party = lined_up("Di Cy Bo Ann", [11, 4, 10, 4], pace: :brisk)
    for round in 1..=4 {
      for seat, name in party.order() {
        if (name, round) is ("Ann", 3 | 4) | ("Cy", 4) {
          expect_to_play_itself(party, seat, 1.5s)
        } else {
          expect is_waiting_for(party, seat, 30s)
          party.walk(1)
        }
      }
    }

    expect party.sight_in_seat(0).turn is none
  })
}

test "a race in which nobody is ever nearby plays itself to the end, even across a restart" {
  restart_after = each(none, some(1s), some(9s), some(20s))
  play(() => {
    party = lined_up("Ann Bo", [4, 9], 13, pace: :leisurely)
    party.play([:walk, :plant(0), :walk, :plant(0)])
    if restart_after is some(time) {
      wait(time)
      kill()
      wait(1m)
      scenarios.start([])
    }

    wait(40s)
    var by_hand = Race(13, [4, 9])
    for move in [Move.walk, :plant(0), :walk, :plant(0)] { by_hand.take_turn(move) }
    while by_hand.turn is not none { by_hand.take_turn(:walk) }
    expect party.sight_in_seat(0) == Sight(by_hand, 0)
    expect party.sight_in_seat(0).round == 8 and hauls(party) == [some(0), some(0)]
  })
}

test "a bitten traveler who is given a coin has their whole time again" {
  play(() => {
    party = lined_up("Ann Bo", [12, 5], 13, pace: :leisurely)
    for _ in 0..3 { party.play([:plant(1), :plant(0)]) }
    expect_to_play_itself(party, 0, 4s)
    party.play([:plant(0)])
    frame = party.sight_in_seat(0).frames.last() else never
    expect frame.happening == :bit(1, none) and frame.pieces.map(it => it.space) == [5, 4]
    expect is_waiting_for(party, 0, 24h)
    wait(23h)
    party.play([:plant(1)])
  })
}

test "a leg can end by itself, but the camp waits, and so does the next leg's first turn" {
  play(() => {
    party = after_anns_bite(11, legs: 2)
    expect_to_play_itself(party, 0, 4s)
    party.walk(1)
    expect_to_play_itself(party, 2, 1.5s)
    (ann, expedition) = (party.player("Ann"), party.view().expedition else never)
    expect expedition.most_loot == 3 and not party.view().turn_plays_itself
    expect expedition.camp is some(camp) and 24h - 1s < camp.due - Clock.now() <= 24h
    for name in ["Bo", "Cy"] { party.pack_for(name, 3) }
    wait(23h)
    expect ann.send(Server.home.open_races())[0].status == :time_to_pack
    ann.send(Server.lobby.pack(party.code, 3, 2))
    expect is_waiting_for(party, 0, 24h)
  })
}

// Ann, who moves first on leg 2, plants three coins on Cy, who keeps beside her.
test "a pack that its owner has emptied plays itself only if their hoard shows it" {
  first_loot = Loot(each(10, 11))
  play(() => {
    party = lined_up("Ann Bo Cy", [first_loot, 8, 5], 25, pace: :leisurely, legs: 2)
    party.walk_home()
    party.pack([3, 3, 3])
    for _ in 0..3 { party.play([:plant(1), :plant(2), :walk]) }
    if first_loot == 11 {
      expect_to_play_itself(party, 0, 4s)
    } else {
      expect is_waiting_for(party, 0, 24h)
    }
  })
}

test "a walk that's sent for a turn that plays itself is that walk, or else is refused" {
  lateness = Duration.from_ms(each(-1000, -20, -1, 0, 1, 20, 1000))
  play(() => {
    party = after_anns_bite()
    party.play([:walk, :walk])
    wait(time_left(party) + lateness)
    reply = party.player("Cy").post_call(Server.turns.move(party.code, 4, :walk))
    if reply.status() == 200 {
      expect lateness < 1s
    } else {
      expect lateness >= 0s and reply.contains("The race isn't under way.")
    }

    wait(5s)
    expect party.sight_in_seat(0).frames.filter(it => it.round == 4).map(it => it.happening)
      == [:walked(0), :walked(1), :walked(2)]
  })
}

test "a turn plays itself once, even if the server crashes or its disk fails" {
  set_time_limit(2m)
  play(() => {
    party = after_anns_bite()
    simulate(() => {
      wait(3.9s)
      _ = party.player("Ann").post_call(Server.turns.move(party.code, 4, :walk))
      wait(1s)
    })

    wait(1m)
    expect party.sight_in_seat(0).frames.filter(it => it.round == 4).map(it => it.happening)
      == [:walked(0)]
  })
}
