import test_tabs { BrowserTab, css }
import server/scenarios { wait }
import ../share/rulebook { Loot, Terms }
import ./account { joined }
import ./main { play }
import ./party { Party, gather, open_race, people_named }
import ./rematch
import ./turns
import ./lobby

with scenarios

test "what's said in the lobby is heard at once, and is still there on the road" with test_tabs {
  play(() => {
    Party { code, players, .. } = gather([5, 12])
    (ann, bo) = (players[0].open_tab("/races/{code}"), players[1].open_tab("/races/{code}"))
    bo.type("Your remark", "I only took three")
    bo.click("Say")
    players[0].send(Server.talk.say(code, "Liar"))
    players[0].send(Server.talk.say(open_race(players[0]), "This is for another race"))
    wait(2s)
    expect bo.texts(css(".remarks p")) == ["Bo I only took three", "Ann Liar"]
    expect bo.value("Your remark") == ""
    ann.click("Start the race")
    expect ann.count(css(".remarks p")) == 2
  })
}

test "an expedition has one talk, from its lobby to its last leg" {
  play(() => {
    party = gather([5, 6, 7], legs: 2)
    party.host().send(Server.talk.say(party.code, "Good luck"))
    party.start()
    party.walk_home()
    party.pack([5, 6, 7])
    expect party.player("Bo").send(Server.talk.heard(party.code)).map(it => it.text)
      == ["Good luck"]
  })
}

test "a remark that's being typed as the race starts stays in its field" with test_tabs {
  play(() => {
    Party { code, players, .. } = gather([5, 12])
    bo = players[1].open_tab("/races/{code}")
    bo.type("Your remark", "I only took thr")
    players[0].send(Server.turns.start(code))
    wait(1s)
    expect bo.is_visible("Round 1")
    for key in ["e", "e", "enter"] { bo.press(key) }
    wait(5s)
    expect bo.texts(css(".remarks p")) == ["Bo I only took three"]
    expect bo.count(css("[role=alert]")) == 0
  })
}

test "nothing that the others do interrupts a remark, from the lobby to the rematch"
    with test_tabs {
  play(() => {
    Party { code, players, .. } = gather([5, 12], pace: :brisk)
    (ann, cy, bo) = (players[0], joined("Cy"), players[1].open_tab("/races/{code}"))
    bo.type("Your remark", "h")
    var typed = "h"
    for call in [
      Server.lobby.add_bot(code),
      Server.talk.say(code, "Hello"),
      Server.lobby.pack(code, 6),
    ] {
      ann.send(call)
      type_on(bo, edit typed)
    }

    for call in [Server.lobby.join(code), Server.lobby.leave(code)] {
      cy.send(call)
      type_on(bo, edit typed)
    }

    // The clock takes every turn.
    ann.send(Server.turns.start(code))
    while not bo.is_visible("Replay") { type_on(bo, edit typed) }
    _ = ann.send(Server.rematch.enter(code, Terms { road_length: 7, pace: :brisk }))
    type_on(bo, edit typed)
  })
}

fn type_on(tab: BrowserTab, edit typed: Text) {
  wait(10s)
  expect tab.is_focused("Your remark") and tab.count(css("[role=alert]")) == 0
  tab.press("m")
  typed.add("m")
  expect tab.value("Your remark") == typed
}

test "someone who isn't in the race can't listen or speak" {
  play(() => {
    Party { code, players, .. } = gather([5, 6])
    players[1].send(Server.lobby.leave(code))
    for outsider in [joined("Cy"), copy players[1]] {
      expect outsider.send(Server.talk.heard(code)) fails e and e.kind is :forbidden
      expect outsider.send(Server.talk.say(code, "Hi")) fails e and e.kind is :forbidden
    }
  })
}

test "a remark that's too long or blank is refused, and stays in its field" with test_tabs {
  refusal = "Say something, in up to 200 characters."
  play(() => {
    ann = gather([5]).tab_for("Ann")
    for remark in ["a".repeat(201), "   "] {
      ann.type("Your remark", remark)
      ann.click("Say")
      expect ann.is_visible(refusal) and ann.value("Your remark") == remark
    }

    ann.type("Your remark", "a".repeat(200))
    ann.click("Say")
    expect ann.texts(css(".remarks p")) == ["Ann " + "a".repeat(200)]
    expect not ann.is_visible(refusal)
  })
}

test "only the latest hundred remarks are kept" {
  play(() => {
    Party { code, players, .. } = gather([5])
    for number in 1..=102 { players[0].send(Server.talk.say(code, "{number}")) }
    remarks = players[0].send(Server.talk.heard(code))
    expect remarks.size == 100 and remarks[0].text == "3" and remarks[99].text == "102"
  })
}

// ## Scripts that run from right to left

// The line starts with the name, and all of the remark is to its right.
fn expect_speaker_first(tab: BrowserTab, line: Int) {
  whole = tab.bounding_boxes(css(".remarks p"))[line]
  name = tab.bounding_boxes(css(".remarks strong"))[line]
  expect name.x == whole.x and name.y < whole.y + name.height
}

test "a Hebrew name is to the left of a remark that begins with a number or an Arabic name"
    with test_tabs {
  play(() => {
    Party { code, players, .. } = gather([3, 12], people: people_named(["דנה", "محمد"]))
    for remark in ["3 coins only", "محمد has 12"] { players[0].send(Server.talk.say(code, remark)) }
    tab = players[1].open_tab("/races/{code}")
    expect tab.texts(css(".remarks p")) == ["דנה 3 coins only", "דנה محمد has 12"]
    for line in 0..2 { expect_speaker_first(tab, line) }
    expect tab.texts(css(".remarks p > [dir=ltr]")) == ["3 coins only", "محمد has 12"]
  })
}

test "whatever script a name and a remark are in, the name comes first" with test_tabs {
  set_time_limit(2m)
  names: List<Text> = ["Ann", "דנה", "محمد", "7 דן", "Bo\u{200f}", "42"]
  openings: List<Text> = [
    "3",
    "Bo",
    "דנה",
    "محمد",
    "٣",
    "(!)",
    "\u{200f}",
    "\u{202e}",
    "\u{2069}דן",
  ]
  play(() => {
    loots = List.filled(names.size, Loot(6))
    Party { code, players, .. } = gather(loots, people: people_named(names))
    tab = players[0].open_tab("/races/{code}")
    for player in players {
      for opening in openings {
        player.send(Server.talk.say(code, RemarkText("{opening} has 12")))
      }
    }

    wait(2s)
    for line in 0..names.size * openings.size { expect_speaker_first(tab, line) }
  })
}

test "a remark runs from right to left only if all of its letters do" with test_tabs {
  play(() => {
    Party { code, players, .. } = gather([5])
    for remark in ["3 מטבעות!", "محمد имеет 12", "١٢ فقط"] {
      players[0].send(Server.talk.say(code, remark))
    }

    tab = players[0].open_tab("/races/{code}")
    expect tab.texts(css(".remarks p > [dir=auto]")) == ["3 מטבעות!", "١٢ فقط"]
  })
}
