import test_tabs { css }
import server/scenarios { TestClient, anonymous, kill, start }
import ../share/rulebook { Pace, RoadLength }
import ./account { joined }
import ./home
import ./main { play }

with scenarios

pub fn open_race(host: TestClient, road_length: RoadLength = 7, pace: Pace = :steady) -> Text {
  host.send(Server.lobby.open(Terms { road_length, pace }))
}

test "a race is opened once, even if the call is sent again after the server is killed" {
  play(() => {
    ann = joined("Ann")
    same_call = ann.with_header("idempotency-key", "k1")
    code = open_race(same_call)
    kill()
    start([])
    expect open_race(same_call) == code
    expect ann.send(Server.home.open_races()).map(race => race.code) == [code]
    expect open_race(anonymous()) fails e and e.kind is :signed_out
  })
}

test "one person can't fill the server with races" {
  play(() => {
    ann = joined("Ann")
    for _ in 0..20 { _ = open_race(ann) }
    expect open_race(ann) fails e and e.message.contains("too many races")
    _ = open_race(joined("Bo"))
  })
}

test "the host sets the road's length" with test_tabs {
  play(() => {
    tab = joined("Ann").open_tab("/")
    tab.type("Road length", "19")
    tab.click("Open the race")
    expect tab.texts(css("li")) == ["Ann's race, 19 spaces"]
  })
}
