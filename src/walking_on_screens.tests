// What each person is shown of a turn that plays itself.
import test_tabs { BrowserTab, css, open_tab }
import server/scenarios { wait }
import ./main { play }
import ./turns
import ./walking_on { after_anns_bite, lined_up }
import ./lobby

with scenarios, test_tabs

fn has_clock(tab: BrowserTab) -> Bool { tab.count(css("[role=timer]")) > 0 }

test "my card says why I'm walking on, and nothing says that it's my turn or shows a clock" {
  play(() => {
    party = lined_up([("Ann", 12), ("Bo", 8), ("Cy", 5)])
    party.play(List.filled(8, :walk))
    [ann, bo, cy] = party.players.map(it => it.open_tab("/races/{party.code}")) else never
    anns_list = party.players[0].open_tab("/")
    party.play([:walk])
    for _ in 0..7 {
      wait(0.5s)
      expect ann.texts(css(".turn h2, .turn [role=status]"))
        == ["Walking on", "You're walking on because your pack is empty."]
      expect ann.count(css(".turn button")) == 0 and not has_clock(ann) and not has_clock(bo)
      expect ann.title() == "Ann's race" and anns_list.texts(css(".race .badge")) == ["On the road"]
    }

    expect bo.is_visible("Ann's turn")
    wait(2s)
    expect bo.texts(css(".journal p"))[0] == "Ann got home."
    expect bo.title() == "Your turn! · Ann's race" and has_clock(bo) and has_clock(cy)
    bo.press_in("Walk home", "enter")
    wait(0.5s)
    expect cy.is_visible("You're walking on because nobody is nearby.")
    expect cy.count(css(".turn button")) == 0 and not has_clock(cy) and cy.title() == "Ann's race"
    wait(5s)
    expect cy.is_visible("Bo wins!")
  })
}

test "my card says so while I'm looking back at an earlier leg" {
  play(() => {
    party = after_anns_bite(11, legs: 2)
    party.walk_home()
    for player in party.players { player.send(Server.lobby.pack(party.code, 3, 2)) }
    second_leg = turns.seated(party.code, party.players)
    second_leg.play(List.filled(10, :walk))
    bo = party.players[1].open_tab("/races/{party.code}")
    bo.click("Leg 1")
    second_leg.play([:walk])
    wait(0.5s)
    expect bo.is_visible("You're looking back at leg 1.") and not has_clock(bo)
    expect bo.is_visible("You're walking on because your pack is empty.")
  })
}

test "How to play says when a turn plays itself" {
  play(() => {
    expect open_tab("/").has_text(
      css(".rules"),
      "If nobody is nearby, you walk on without being asked. That sometimes happens with an empty pack too, but never if it would give a secret away.",
    )
  })
}
