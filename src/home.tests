import test_tabs { css }
import server/scenarios { wait }
import ./account { joined }
import ./lobby
import ./main { play }
import ./turns { gather, gather_again, started }

with scenarios, test_tabs

test "the races that are waiting for a player are listed first" {
  play(() => {
    (code, players) = gather([5, 6])
    party = started(code, players)
    _ = lobby.open_race(party.players[1])
    _ = gather_again(players, [5, 6])
    (first, second) = (party.players[0].open_tab("/"), party.players[1].open_tab("/"))
    expect first.texts(css(".race .badge")) == ["Your turn", "Gathering"]
    expect second.texts(css(".race .badge")) == ["Pack your loot", "On the road", "Gathering"]
    expect not first.is_visible("Your record")
    expect joined("Cy").open_tab("/").has_text(css("main"), "You aren't in a race")
  })
}

test "a record adds up the races that are over, newest first" {
  play(() => {
    (code, players) = gather([7, 12, 4])
    started(code, players).walk_home()
    wait(1h)
    started(gather_again(players, [3, 12, 9]), players).walk_home()
    _ = started(gather_again(players, [5, 5, 5]), players)

    ann = players[0].open_tab("/")
    expect ann.texts(css(".stats dd")) == ["2", "1", "10"]
    expect players[1].open_tab("/").texts(css(".stats dd")) == ["2", "0", "0"]
    expect ann.texts(css(".record td")).chunks(4).map(row => "{row[2]} {row[3]}")
      == ["Cy 3", "Ann 7"]
    expect ann.count(css(".race")) == 1
  })
}

test "a record counts every race, and lists the latest fifty" {
  set_time_limit(2m)
  play(() => {
    players = [joined("Ann"), joined("Bo")]
    var codes = List<Text>()
    for _ in 0..51 {
      code = gather_again(players, [5, 6], pace: :brisk)
      players[0].send(Server.turns.start(code))
      wait(5m)
      codes.push(code)
    }

    totals = players[0].send(Server.home.record())
    expect (totals.races, totals.wins, totals.coins) == (51, 51, 255)
    expect totals.latest.map(race => race.code) == codes[1..].reversed()
  })
}
