import test_tabs { css }
import server/scenarios { wait }
import ./account { joined }
import ./lobby
import ./main { play }
import ./party { gather, people_named, set_off }

with scenarios, test_tabs

test "the races that are waiting for a player are listed first" {
  play(() => {
    party = set_off([5, 6])
    _ = party.in_seat(1).send(Server.lobby.open(Terms { road_length: 7, pace: :steady }))
    _ = gather([5, 6], people: party.players)
    (first, second) = (party.in_seat(0).open_tab("/"), party.in_seat(1).open_tab("/"))
    expect first.texts(css(".race .badge")) == ["Your turn", "Gathering"]
    expect second.texts(css(".race .badge")) == ["Pack your loot", "On the road", "Gathering"]
    expect not first.is_visible("Your record")
    expect joined("Cy").open_tab("/").has_text(css("main"), "You aren't in a race")
  })
}

test "a record adds up the races that are over, newest first" {
  play(() => {
    people = people_named(["Ann", "Bo", "Cy"])
    set_off([7, 12, 4], people: people).walk_home()
    wait(1h)
    set_off([3, 12, 9], people: people).walk_home()
    _ = set_off([5, 5, 5], people: people)

    ann = people[0].open_tab("/")
    expect ann.texts(css(".stats dd")) == ["2", "1", "10"]
    expect people[1].open_tab("/").texts(css(".stats dd")) == ["2", "0", "0"]
    expect ann.texts(css(".record td")).chunks(4).map(row => "{row[2]} {row[3]}")
      == ["Cy 3", "Ann 7"]
    expect ann.count(css(".race")) == 1
  })
}

test "a record counts every race, and lists the latest fifty" {
  set_time_limit(2m)
  play(() => {
    people = people_named(["Ann", "Bo"])
    var codes = List<Text>()
    for _ in 0..51 {
      codes.push(set_off([5, 6], pace: :brisk, people: people).code)
      wait(5m)
    }

    totals = people[0].send(Server.home.record())
    expect (totals.races, totals.wins, totals.coins) == (51, 51, 255)
    expect totals.latest.map(race => race.code) == codes[1..].reversed()
  })
}
