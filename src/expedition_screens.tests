// An expedition's screens, as several people use them.
import test_tabs { BrowserTab, css }
import server/scenarios { wait }
import ./expeditions { Trip, at_first_camp, gathered }
import ./main { play }

with scenarios, test_tabs

fn tab_for(trip: Trip, player: Int) -> BrowserTab {
  trip.players[player].open_tab("/races/{trip.code}")
}

fn standings(tab: BrowserTab) -> List<Text> {
  columns = tab.count(css(".totals th"))
  tab.texts(css(".totals td")).chunks(columns).map(row => row.join(" "))
}

test "the lobby shows full hoards and no score" {
  play(() => {
    tab = tab_for(gathered(2, [5, 6]), 1)
    expect tab.has_text(css("hgroup"), "Leg 1 of 2")
    expect standings(tab) == ["Ann 14 0", "Bo (you) 14 0"]
  })
}

test "the standings change only when a leg ends" {
  play(() => {
    trip = at_first_camp()
    ann = tab_for(trip, 0)
    after_one_leg: List<Text> = ["Bo 13 8 8", "Cy 16 5 5", "Ann (you) 9 0 0"]
    expect ann.has_text(css("hgroup"), "Camp before leg 2 of 3") and standings(ann) == after_one_leg
    trip.pack([6, 4, 12])
    trip.walk(10)
    wait(10s)
    expect ann.has_text(css("hgroup"), "Leg 2 of 3") and standings(ann) == after_one_leg
    expect ann.is_visible("Your pack: 6 coins") and ann.has_text(css(".turn"), "You're home.")
    trip.walk(2)
    wait(2s)
    expect standings(ann) == ["Bo 9 8 4 12", "Ann (you) 3 0 6 6", "Cy 4 5 0 5"]
  })
}
