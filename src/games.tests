// A race's screen before it starts, as several people use it.
import test_tabs { css, open_tab }
import server/scenarios { wait }
import ./account { join_by_form, joined }
import ./lobby { open_race }
import ./main { play }

with scenarios, test_tabs

test "a host sets the road's length, and a newcomer follows their link and packs" {
  play(() => {
    ann = joined("Ann").open_tab("/")
    ann.type("Road length", "19")
    ann.type("Time for a turn", "brisk")
    ann.click("Open the race")
    expect ann.is_visible("19 spaces to home · 30 seconds a turn")
    ann.click("Copy the link")
    expect ann.copied() is some(link) and link.starts_with("http") and link.ends_with(ann.address())

    bo = open_tab(ann.address(), browser: "bo")
    join_by_form(bo, "Bo")
    bo.click("Join the race")
    expect bo.has_text(css(".odds"), "With 2 travelers, the chest starts 9 spaces behind.")
    bo.click("Take 9 coins")
    expect bo.is_visible("You've packed 9 coins.")
    wait(2s)
    expect ann.texts(css(".party li > div")) == ["Ann (you)", "Bo"]
    expect ann.texts(css(".party .status")) == ["Choosing", "Packed"]
    expect not bo.is_visible("Remove Ann") and not bo.is_visible("Call off the race")
  })
}

test "a code that's read aloud can be typed in, and a wrong one is explained" {
  play(() => {
    host = joined("Ann")
    (ann, bo) = (host.open_tab("/races/{open_race(host)}"), joined("Bo").open_tab("/"))
    bo.type("Their code", "nosuch")
    bo.click("Join the race")
    expect bo.has_text(css("main"), "There's no race with that code.")
    bo.type("Their code", ann.texts(css(".race-code"))[0].lower_ascii())
    bo.click("Join the race")
    expect bo.address() == ann.address()
    bo.click("Your races")
    expect bo.texts(css(".race p")) == ["7 spaces · Ann, Bo"]
  })
}

test "a guest's screen follows when they're removed, and when the race is called off" {
  play(() => {
    host = joined("Ann")
    ann = host.open_tab("/races/{open_race(host)}")
    bo = joined("Bo").open_tab(ann.address())
    bo.click("Join the race")
    wait(2s)
    ann.click("Remove Bo")
    wait(2s)
    expect bo.is_visible("You're invited")
    ann.click("Call off the race")
    ann.click("Call it off")
    wait(2s)
    expect ann.address() == "/" and ann.count(css(".race")) == 0
    expect bo.has_text(css("h1"), "It may have been called off.")
  })
}
