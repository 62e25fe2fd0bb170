// The rules on names, as the page and the replies show them, and by themselves.
import test_tabs { BrowserTab, css }
import server/scenarios { TestClient, anonymous, wait }
import ../share/rulebook { Terms }
import ./account { joined, signed_in }
import ./games
import ./home
import ./lobby
import ./main { play }
import ./party { gather, open_race, people_named, set_off, sight_of }
import ./rematch
import ./talk
import ./turns

with scenarios, test_tabs

// ## Namesakes

// The first Sam is the host, and adds a bot before the rest join. Only that Sam and Ann have
// packed.
fn gather_namesakes() -> (Text, List<TestClient>) {
  people = people_named(["Sam", "sam", "Juniper", "you", "Ann"])
  code = open_race(people[0])
  people[0].send(Server.lobby.add_bot(code))
  for guest in people[1..] { guest.send(Server.lobby.join(code)) }
  for i in [0, 4] { people[i].send(Server.lobby.pack(code, 5)) }
  (code, people)
}

test "namesakes are told apart in the lobby, for as long as both are there" {
  play(() => {
    (code, people) = gather_namesakes()
    (sam, ann) = (people[0].open_tab("/races/{code}"), people[4].open_tab("/races/{code}"))
    expect ann.texts(css(".party li > div")) == [
      "Sam (red)",
      "Juniper (blue) (bot)",
      "sam (green)",
      "Juniper (yellow)",
      "you (purple)",
      "Ann (you)",
    ]
    expect ann.title() == "Sam (red)'s race" and ann.texts(css("h1")) == ["Sam (red)'s race"]
    expect ann.is_visible("Sam (red) can start the race once everyone has packed.")
    expect sam.is_visible("Waiting for sam (green) to pack.")
    expect sam.is_visible("Remove Juniper (blue)") and sam.is_visible("Remove Juniper (yellow)")

    for person in people[..2] { person.send(Server.talk.say(code, "Hello")) }
    wait(2s)
    expect ann.texts(css(".remarks strong")) == ["Sam (red)", "sam (green)"]
    people[1].send(Server.lobby.leave(code))
    wait(2s)
    expect ann.texts(css(".party li > div"))[0] == "Sam" and ann.title() == "Sam's race"
    expect ann.texts(css(".remarks strong")) == ["Sam", "sam (left)"]
  })
}

test "namesakes are told apart on the road and in the results" {
  set_time_limit(2m)
  play(() => {
    (code, people) = gather_namesakes()
    for guest in people[1..4] { guest.send(Server.lobby.pack(code, 5)) }
    people[0].send(Server.turns.start(code))
    ann = people[4].open_tab("/races/{code}")
    rivals: List<Text> = [
      "Juniper (blue)", "Juniper (yellow)", "Sam (red)", "sam (green)", "you (purple)",
    ]

    // The clock takes every turn, and everyone is in reach in the first round.
    var headings = Set<Text>()
    while not ann.is_visible("Replay") {
      if ann.is_visible("Your turn") and sight_of(people[4], code).round == 1 {
        expect ann.texts(css(".marks button")).sorted() == rivals
        expect rivals.all(name => ann.is_visible("Plant a coin on {name}"))
      }

      for heading in ann.texts(css(".turn h2")) { headings.add(heading) }
      wait(1m)
    }

    expect headings.has("Your turn") and rivals[1..].all(name => headings.has("{name}'s turn"))
    expect Set.of(ann.texts(css(".journal bdi"))) == Set.of(rivals)
    expect ann.texts(css(".ledger .who")).sorted()
      == ["Ann (you)", "Juniper (blue) (bot)"] + rivals[1..]
  })
}

test "a name that reads like a namesake's with its color gets a color too" {
  play(() => {
    people = people_named(["Sam", "Sam", "Sam (red)"])
    expect gather([5, 5, 5], people: people).order()
      == ["Sam (red)", "Sam (blue)", "Sam (red) (green)"]
  })
}

test "namesakes are told apart in a refusal, a rematch's button and the lists of races" {
  play(() => {
    people = people_named(["Sam", "Sam"])
    party = gather([9], people: people)
    code = party.code
    expect party.start() fails e and e.message == "Sam (blue) hasn't packed yet."
    expect people[0].open_tab("/").texts(css(".race h2, .race p"))
      == ["Sam (red)'s race", "7 spaces · Sam (red), Sam (blue)"]

    people[1].send(Server.lobby.pack(code, 5))
    party.start()
    party.walk_home()
    _ = people[1].send(Server.rematch.enter(code, Terms { road_length: 7, pace: :steady }))
    tab = people[0].open_tab("/races/{code}")
    expect tab.is_visible("Sam (blue) wins!") and tab.is_visible("Join Sam (blue)'s rematch")
    past = people[0].send(Server.home.record()).latest[0]
    expect past.host == "Sam (red)" and past.winners == "Sam (blue)"
  })
}

// ## Names that could mislead

test "a rival who is called \"you\" can't pass for the reader" {
  play(() => {
    party = set_off([5, 9], people: people_named(["Ann", "you"]))
    party.walk(6)
    ann = party.tab_for("Ann")
    expect ann.texts(css(".caption")) == ["The chest caught you (blue) and emptied their pack!"]
    expect ann.texts(css(".caption span .cloak-blue")) == ["you (blue)"]
  })
}

test "whatever a rival is called, the story marks each mention of them with their cloak" {
  name: Text = each("Bo", "Ann", "You", "someone", "Cy or you", "The chest")
  play(() => {
    party = set_off([5, 9], people: people_named(["Ann", name]))
    party.play([:plant(1), :plant(0)])
    party.walk_home()

    // The rival is given a coin, moves four times, is chased once and is bitten once.
    ann = party.host().open_tab("/races/{party.code}")
    shown = if name == "Ann" or name == "You" { "{name} (blue)" } else { "{name}" }
    expect ann.texts(css(".journal span .cloak-blue")) == List.filled(7, shown)
    expect ann.count(css(".journal span .cloak-red")) == 0
  })
}

test "a name can't turn the words after it backward" {
  play(() => {
    host = people_named(["\u{202e}Ann"])[0]
    expect joined("Bo").open_tab("/races/{open_race(host)}").texts(css("h1")) == ["Ann's race"]
  })
}

test "no screen is sent a name's direction controls, and the rest of the name is kept" {
  control = Char(each(0x202a, 0x202b, 0x202c, 0x202d, 0x202e, 0x2066, 0x2067, 0x2068, 0x2069))
  name = "Zoë דן 👩\u{200d}🚀"
  play(() => {
    party = set_off([5, 9], people: people_named(["{control}{name}{control}", "Bo"]))
    (code, zoe, bo) = (party.code, party.host(), party.player("Bo"))
    zoe.send(Server.talk.say(code, "Hello"))
    party.walk_home()
    for player in party.players {
      _ = player.send(Server.rematch.enter(code, Terms { road_length: 7, pace: :steady }))
    }

    (screen, past) = (bo.send(Server.games.one(code)), bo.send(Server.home.record()).latest[0])
    expect screen.host == name and screen.rematch_host == name and party.order().has(name)
    expect past.host == name and past.winners == name
    expect bo.send(Server.talk.heard(code))[0].speaker == name
    expect bo.send(Server.home.open_races())[0].host == name
  })
}

fn expect_in_order(tab: BrowserTab, list: Str, size: Int) {
  boxes = tab.bounding_boxes(css("{list} bdi"))
  expect boxes.size == size
  for i in 1..size {
    expect boxes[i].y > boxes[i - 1].y + 5.0 or boxes[i].x > boxes[i - 1].x
  }
}

test "names that run from right to left keep their places in a list" {
  set_time_limit(2m)
  play(() => {
    people = people_named(["דנה", "محمد", "3 דן", "רות", "علي"])
    party = gather([12, 11, 5, 5, 5], people: people)
    list = people[0].open_tab("/")
    expect_in_order(list, ".race p", 5)
    party.start()
    party.walk_home()
    wait(2s)
    expect_in_order(list, ".record td", 3)
    expect_in_order(party.tab_for("דנה"), ".outcome h2", 2)
  })
}

// ## Long names

// Only a real browser lays the page out, so this needs `stet test src/naming.tests --browser`.
test "the longest names fit on a phone, from the lobby to the rematch" {
  test_tabs.browser_only()
  set_time_limit(2m)
  name: Text = each("Maximiliana Featherstone", "W".repeat(24))
  play(() => {
    party = gather([9, 5], people: people_named([name, "Bo"]))
    bo = party.tab_for("Bo")
    bo.resize(360, 740)
    expect_to_fit(bo)
    party.start()
    for _ in 0..8 {
      expect_to_fit(bo)

      // The last turn plays itself.
      if party.sight_in_seat(0).turn is not none { party.walk(1) }
    }

    _ = party.host().send(Server.rematch.enter(party.code, Terms { road_length: 7, pace: :steady }))
    expect_to_fit(bo)
  })
}

fn expect_to_fit(tab: BrowserTab) {
  wait(3s)
  expect not tab.overflows_horizontally(css("html, .card, .journal, .party small"))
}

// ## Characters that can't be seen

test "namesakes are told apart, and initials shown, despite characters that can't be seen" {
  play(() => {
    people = people_named(["Sam", "Sam\u{fffc}", "Sam\u{2800}", "\u{200b}Zoe"])
    party = set_off([5, 5, 5, 5], people: people)
    expect party.order().sorted()
      == ["Sam (red)", "Sam\u{2800} (green)", "Sam\u{fffc} (blue)", "\u{200b}Zoe"]
    zoe = people[3].open_tab("/races/{party.code}")
    expect zoe.texts(css(".token text")).sorted() == ["S", "S", "S", "Z"]
    expect zoe.texts(css(".avatar")) == ["Z"]
  })
}

test "a name that's too long or has nothing to see is refused, in joining and in inviting" {
  name: Text = each("W".repeat(25), "   ", "\u{200b}", "\u{202e}", "\u{2800}", "\u{fffc}")
  refusal = "Enter a name of up to 24 characters."
  play(() => {
    tab = test_tabs.open_tab("/")
    tab.click("Create an account")
    tab.type("Email", "ann@example.com")
    tab.type("Name", name)
    tab.type("Password", "a-password")
    tab.click("Join")
    expect tab.has_text(css(".field-error"), refusal)

    admin = signed_in("admin")
    office = admin.open_tab("/people")
    office.type("Their name", name)
    office.type("Their email", "ann@example.com")
    office.click("Invite")
    expect office.has_text(css(".field-error"), refusal)

    // The server doesn't rely on the page for that.
    details = `"name": "` + name + `", "email": "ann@example.com"`
    joining = "\{{details}, \"password\": \"a-password\"}"
    expect anonymous().post("/_calls/account/join", joining).contains(refusal)
    inviting = "\{{details}, \"role\": \"member\"}"
    expect admin.post("/_calls/people/invite", inviting).contains(refusal)
  })
}

// ## The rule by itself

// The cloaks go red, blue, green and so on, and none stands for a bot.
fn names_for(typed: [Text?], is_reversed: Bool = false) -> List<Text> {
  var db = State {}
  var game = Game {
    host_id: "0",
    terms: Terms { road_length: 7, pace: :brisk },
    opened_at: Moment.epoch(),
  }

  for i, name in typed {
    if name is some(chosen) { db.names.put("{i}", name_rules.SavedName(chosen)) }
    game.seats.push(Seat { id: "{i}", user_id: name.map(_ => "{i}"), cloak: Cloak.all[i] })
  }

  if is_reversed { game.seats.reverse() }
  traveler_names(db, game)
}

test "case, extra spaces and invisible characters don't make a name different" {
  (one, other) = each(
    ("Mary Ann", " mary   ANN "),
    ("Mary Ann", "Mary\u{a0}Ann"),
    ("Zoë", "ZOE\u{308}"),
    ("Sam", "Sa\u{200b}m"),
  )
  expect names_for([one, other, "Bo"]) == ["{one} (red)", "{other} (blue)", "Bo"]
}

test "a saved name with nothing to see is shown as Traveler" {
  blank = each("\u{202e}", "\u{2800}", "\u{fffc}")
  expect names_for([blank, "Bo"]) == ["Traveler", "Bo"]
  expect names_for([blank, "\u{2800}\u{200b}"]) == ["Traveler (red)", "Traveler (blue)"]
}

test "no invisible character or space makes a name different, wherever it's put" {
  invisible = each(
    "\u{ad}",
    "\u{200b}",
    "\u{200f}",
    "\u{202e}",
    "\u{3164}",
    "\u{fe0f}",
    "\u{fffc}",
    "\u{e0020}",
  )
  space = each(" ", "\t", "\u{a0}", "\u{2800}", "\u{3000}")
  for other in [
    "{invisible}{space}Mary Ann",
    "Ma{invisible}ry{space}Ann",
    "Mary{space}{invisible}{space}Ann",
    "Mary Ann{space}{invisible}",
  ] {
    expect names_for(["Mary Ann", other])[0] == "Mary Ann (red)"
  }

  expect names_for(["MaryAnn", "Mary{space}Ann"])[0] == "MaryAnn"
}

test "other names stay plain, even with look-alike letters" {
  names: List<Text> = ["Sam", "Sam (red)", "S\u{430}m", "Sam (bot)", "Juniper", "you two"]
  expect names_for(names.map(name => some(copy name))) == names
}

test "nobody can pass for a bot or the reader by copying what a list adds" {
  expect names_for(["Juniper (bot)", none, "Ann", "Ann (you)"])
    == ["Juniper (bot) (red)", "Juniper", "Ann", "Ann (you) (yellow)"]
}

// Names are built from so few words that they often clash.
table Stem | text: Str {
  sam      | "Sam"
  loud     | " SAM "
  you      | "You"
  juniper  | "Juniper"
}

table Ending | text: Str {
  nothing    | ""
  red        | " (red)"
  blue       | "  (Blue)"
  you        | " (you)"
  bot        | " (bot)"
}

test "whatever they're called, no reader sees two travelers alike, in any order of turns" (
  party: [(Stem, Ending, Ending)?; 6],
) {
  typed = party.map(parts => parts.map(it => "{it.0.text}{it.1.text}{it.2.text}"))
  names = names_for(typed)
  expect names_for(typed, is_reversed: true) == names.reversed()
  for reader in 0..6 {
    var (spoken, listed) = (Set<Text>(), Set<Text>())
    for seat, name in names {
      heard = name.lower_ascii().words().list().join(" ")
      note: Str = if typed[seat] is none {
        " (bot)"
      } else if seat == reader {
        " (you)"
      } else {
        ""
      }

      expect heard != "you" and spoken.add(heard) and listed.add("{heard}{note}")
    }
  }
}
