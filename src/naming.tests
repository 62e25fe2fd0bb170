import test_tabs { css }
import server/scenarios { TestClient, wait }
import ../share/rulebook { Terms }
import ./account { UserName, joined_as }
import ./home
import ./lobby { open_race, view_of }
import ./main { play }
import ./rematch
import ./talk
import ./turns { gather_again, sight_of, started }

with scenarios, test_tabs

fn people_named(names: [Text]) -> List<TestClient> {
  List.filled_by(names.size, i => joined_as("person{i}", UserName(names[i])))
}

// The first Sam is the host, and adds a bot before the rest join. Only that Sam and Ann have
// packed.
fn gather_namesakes() -> (Text, List<TestClient>) {
  people = people_named(["Sam", "sam", "Juniper", "you", "Ann"])
  code = open_race(people[0])
  people[0].send(Server.lobby.add_bot(code))
  for guest in people[1..] { guest.send(Server.lobby.join(code)) }
  for i in [0, 4] { people[i].send(Server.lobby.pack(code, 5)) }
  (code, people)
}

test "namesakes are told apart in the lobby, for as long as both are there" {
  play(() => {
    (code, people) = gather_namesakes()
    (sam, ann) = (people[0].open_tab("/races/{code}"), people[4].open_tab("/races/{code}"))
    expect ann.texts(css(".party li > div")) == [
      "Sam (red)",
      "Juniper (blue) (bot)",
      "sam (green)",
      "Juniper (yellow)",
      "you (purple)",
      "Ann (you)",
    ]
    expect ann.title() == "Sam (red)'s race" and ann.texts(css("h1")) == ["Sam (red)'s race"]
    expect ann.is_visible("Sam (red) can start the race once everyone has packed.")
    expect sam.is_visible("Waiting for sam (green) to pack.")
    expect sam.is_visible("Remove Juniper (blue)") and sam.is_visible("Remove Juniper (yellow)")

    for person in people[..2] { person.send(Server.talk.say(code, "Hello")) }
    wait(2s)
    expect ann.texts(css(".remarks strong")) == ["Sam (red)", "sam (green)"]
    people[1].send(Server.lobby.leave(code))
    wait(2s)
    expect ann.texts(css(".party li > div"))[0] == "Sam" and ann.title() == "Sam's race"
    expect ann.texts(css(".remarks strong")) == ["Sam", "sam (left)"]
  })
}

test "namesakes are told apart on the road and in the results" {
  play(() => {
    (code, people) = gather_namesakes()
    for guest in people[1..4] { guest.send(Server.lobby.pack(code, 5)) }
    people[0].send(Server.turns.start(code))
    ann = people[4].open_tab("/races/{code}")
    rivals: List<Text> = [
      "Juniper (blue)", "Juniper (yellow)", "Sam (red)", "sam (green)", "you (purple)",
    ]

    // The clock takes every turn, and everyone is in reach in the first round.
    var headings = Set<Text>()
    while not ann.is_visible("Replay") {
      if ann.is_visible("Your turn") and sight_of(people[4], code).round == 1 {
        expect ann.texts(css(".marks button")).sorted() == rivals
        expect rivals.all(name => ann.is_visible("Plant a coin on {name}"))
      }

      for heading in ann.texts(css(".turn h2")) { headings.add(heading) }
      wait(1m)
    }

    expect headings.has("Your turn") and rivals[1..].all(name => headings.has("{name}'s turn"))
    expect Set.of(ann.texts(css(".journal bdi"))) == Set.of(rivals)
    expect ann.texts(css(".ledger .who")).sorted()
      == ["Ann (you)", "Juniper (blue) (bot)"] + rivals[1..]
  })
}

test "a name that reads like a namesake's with its color gets a color too" {
  play(() => {
    people = people_named(["Sam", "Sam", "Sam (red)"])
    expect view_of(people[0], gather_again(people, [5, 5, 5])).party.map(it => it.name)
      == ["Sam (red)", "Sam (blue)", "Sam (red) (green)"]
  })
}
