// One race, from the invitation onward. Its address is what a host sends to their friends.
import tab
import ../../src/games { Expedition, Replay }
import ../../src/sight { Sight }
import ./layout { PlayerLayout }
import ./lobby_view { Invitation, Lobby }
import ./narration
import ./race_view { RaceView }
import ./talk_card { TalkCard }

view GameScreen(code: Text) at "/races/{code}" in PlayerLayout {
  live game = await Server.games.one(code)
  var replay: Replay? = none  // Without one, the board follows the latest leg.
  live latest_leg = @game.expedition.map(latest_leg_of)
  live shown_leg = @replay?.leg else @latest_leg
  live camp = @game.expedition?.camp
  live is_over = @game.scene is :road(sight) and sight.turn is none and @camp is none

  // A hidden tab isn't sent changes, but its title should still say when the player is needed.
  task watch_while_hidden {
    run while not @is_over and not tab.visible

    loop {
      await sleep(5s)
      Server.refresh()
    }
  }

  action show_leg(leg: Int) {
    restart if running

    if leg == @shown_leg { return }
    if leg == @latest_leg {
      @replay = none
    } else {
      @replay = await Server.games.earlier_leg(code, leg)
    }
  }

  // While the latest leg is being replayed it's held like an earlier one, since it may become one.
  fn hold_latest_leg(sight: Sight, is_mid_replay: Bool) {
    leg = @latest_leg else return
    if leg != @shown_leg { return }
    @replay = if is_mid_replay { some(Replay { leg, party: @game.party, sight }) } else { none }
  }

  <title>{narration.title(@game.host, @game.terms)}</title>
  if @camp is some(camp) and camp.my_loot is none {
    <title>"Time to pack! · {narration.title(@game.host, @game.terms)}"</title>
  }
  <header>
    <hgroup>
      <h1>{narration.title(@game.host, @game.terms)}</h1>
      <p>
        if @game.terms.legs is some(legs) { "{progress(@game.expedition, legs)} · " }
        "{@game.terms.road_length} spaces to home · {@game.terms.pace.label} a turn"
      </p>
    </hgroup>
    if @latest_leg is some(latest) and latest > 1 {
      <div class="segmented legs" role="group" aria-label="The leg on the board">
        for leg in 1..=latest {
          <button aria-pressed={leg == @shown_leg} on.click={show_leg(leg)}>"Leg {leg}"</button>
        }
      </div>
    }
  </header>
  if @replay is some(earlier) and @latest_leg is some(latest) and earlier.leg < latest {
    <p class="alert looking-back" role="status">
      <span>"You're looking back at leg {earlier.leg}."</span>
      <button class="link" on.click={show_leg(latest)}>"Back to leg {latest}"</button>
    </p>
  }
  if @game.expedition?.was_my_loot_drawn == true
      and @latest_leg is some(leg)
      and @game.scene is :road(sight) {
    loot = sight.frames[0].pieces[sight.seat].coins else panic("a player sees their own pack")
    <p class="alert warning drawn" role="status">
      "The camp's clock ran out, so your loot for leg {leg} was drawn at random: {loot} coins."
    </p>
  }
  if @game.scene is :invitation {
    <Invitation game={@game}/>
  } else {
    <div class="parts" class.on-road={@game.scene is :road(_)}>
      if @game.scene is :lobby(my_loot) { <Lobby game={@game} my_loot={my_loot}/> }
      if @game.scene is :road(sight) {
        <RaceView
          key={@shown_leg}
          game={@game}
          sight={sight}
          leg={@shown_leg}
          replay={@replay}
          on.mid_replay={hold_latest_leg(sight, value)}
        />
      }

      // The lobby and the road share this, so that a remark that's being typed outlasts the start.
      <div class="talk"><TalkCard code={code}/></div>
    </div>
  }
}

// At camp, that's the leg that has ended.
fn latest_leg_of(expedition: Expedition) -> Int {
  if expedition.camp is none { expedition.leg } else { expedition.leg - 1 }
}

// Someone who is only invited is told just how many legs there are.
fn progress(expedition: Expedition?, legs: Int) -> Text {
  Expedition { leg, camp, .. } = expedition else return "{legs} legs"
  if camp is none { "Leg {leg} of {legs}" } else { "Camp before leg {leg} of {legs}" }
}
