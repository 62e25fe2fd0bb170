// What each person is shown of a turn that plays itself.
import test_tabs { BrowserTab, css, open_tab }
import server/scenarios { wait }
import ./main { play }
import ./party { lined_up }
import ./walking_on { after_anns_bite }

with scenarios, test_tabs

fn has_clock(tab: BrowserTab) -> Bool { tab.count(css("[role=timer]")) > 0 }

test "my card says why I'm walking on, and nothing says that it's my turn or shows a clock" {
  play(() => {
    party = lined_up("Ann Bo Cy", [12, 8, 5], pace: :leisurely)
    party.walk(8)
    [ann, bo, cy] = party.names.map(name => party.tab_for(name)) else never
    anns_list = party.player("Ann").open_tab("/")
    party.walk(1)
    for _ in 0..7 {
      wait(0.5s)
      expect ann.texts(css(".turn h2, .turn [role=status]"))
        == ["Walking on", "You're walking on because your pack is empty."]
      expect ann.count(css(".turn button")) == 0 and not has_clock(ann) and not has_clock(bo)
      expect ann.title() == "Ann's race" and anns_list.texts(css(".race .badge")) == ["On the road"]
    }

    expect bo.is_visible("Ann's turn")
    wait(2s)
    expect bo.texts(css(".journal p"))[0] == "Ann got home."
    expect bo.title() == "Your turn! · Ann's race" and has_clock(bo) and has_clock(cy)
    bo.press_in("Walk home", "enter")
    wait(0.5s)
    expect cy.is_visible("You're walking on because nobody is nearby.")
    expect cy.count(css(".turn button")) == 0 and not has_clock(cy) and cy.title() == "Ann's race"
    wait(5s)
    expect cy.is_visible("Bo wins!")
  })
}

test "my card says so while I'm looking back at an earlier leg" {
  play(() => {
    party = after_anns_bite(11, legs: 2)
    party.walk_home()
    party.pack([3, 3, 3])
    party.walk(10)
    bo = party.tab_for("Bo")
    bo.click("Leg 1")
    party.walk(1)
    wait(0.5s)
    expect bo.is_visible("You're looking back at leg 1.") and not has_clock(bo)
    expect bo.is_visible("You're walking on because your pack is empty.")
  })
}

test "How to play says when a turn plays itself" {
  play(() => {
    expect open_tab("/").has_text(
      css(".rules"),
      "If nobody is nearby, you walk on without being asked. That sometimes happens with an empty pack too, but never if it would give a secret away.",
    )
  })
}
