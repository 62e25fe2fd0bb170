// One race, from the invitation onward. Its address is what a host sends to their friends.
// site/race_layout.css lays it out.
import tab
import ../../src/games { Expedition, GameView, LegView }
import ./layout { PlayerLayout }
import ./legs { LegButtons, LookingBackNotice, leg_picker }
import ./lobby_view { Invitation, Lobby }
import ./narration
import ./race_view { RaceView }
import ./talk_card { TalkCard }

view GameScreen(code: Text) at "/races/{code}" in PlayerLayout {
  live game = await Server.games.one(code)
  live picker = leg_picker(@game)
  live is_over =
    @game.scene is :road(sight) and sight.turn is none and @game.expedition?.camp is none

  // A hidden tab isn't sent changes, but its title should still say when the player is needed.
  task watch_while_hidden {
    run while not @is_over and not tab.visible

    loop {
      await sleep(5s)
      Server.refresh()
    }
  }

  <title>{tab_title(@game)}</title>
  <header class="heading">
    <hgroup>
      <h1>{narration.title(@game.host, @game.terms)}</h1>
      <p>
        if @game.terms.legs is some(legs) { "{progress(@game.expedition, legs)} · " }
        "{@game.terms.road_length} spaces to home · {@game.terms.pace.label} a turn"
      </p>
    </hgroup>
    <LegButtons picker={@picker}/>
  </header>
  <LookingBackNotice picker={@picker}/>
  if @game.expedition?.was_my_loot_drawn == true and @picker.latest is some(latest) {
    <DrawnLootNotice latest={latest}/>
  }
  if @game.scene is :invitation {
    <Invitation game={@game}/>
  } else {
    <div class="parts" class.on-road={@game.scene is :road(_)}>
      if @game.scene is :lobby(my_loot) { <Lobby game={@game} my_loot={my_loot}/> }
      if @picker.shown is some(shown) {
        <RaceView key={shown.leg} game={@game} shown={shown} picker={@picker}/>
      }

      // The lobby and the road share this, so that a remark that's being typed outlasts the start.
      <div class="talk"><TalkCard code={code}/></div>
    </div>
  }
}

view DrawnLootNotice(latest: LegView) {
  LegView { leg, sight, .. } = latest
  loot = sight.frames[0].pieces[sight.seat].coins else panic("a player sees their own pack")

  <p class="alert warning drawn" role="status">
    "The camp's clock ran out, so your loot for leg {leg} was drawn at random: {loot} coins."
  </p>
}

fn tab_title(game: GameView) -> Text {
  title = narration.title(game.host, game.terms)
  if game.expedition?.camp is some(camp) and camp.my_loot is none {
    return "Time to pack! · {title}"
  }

  if game.scene is :road(sight) and sight.turn == sight.seat and not game.turn_plays_itself {
    return "Your turn! · {title}"
  }

  title
}

// Someone who is only invited is told just how many legs there are.
fn progress(expedition: Expedition?, legs: Int) -> Text {
  Expedition { leg, camp, .. } = expedition else return "{legs} legs"
  if camp is none { "Leg {leg} of {legs}" } else { "Camp before leg {leg} of {legs}" }
}
