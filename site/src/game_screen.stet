// One race, from the invitation onward. Its address is what a host sends to their friends.
import tab
import ../../src/games
import ./layout { PlayerLayout }
import ./lobby_view { Invitation, Lobby }
import ./narration
import ./race_view { RaceView }
import ./talk_card { TalkCard }

view GameScreen(code: Text) at "/races/{code}" in PlayerLayout {
  live game = await Server.games.one(code)
  live is_over = @game.scene is :road(sight) and sight.turn is none

  // A hidden tab isn't sent changes, but its title should still say when it's the player's turn.
  task watch_while_hidden {
    run while not @is_over and not tab.visible

    loop {
      await sleep(5s)
      Server.refresh()
    }
  }

  <title>{narration.title(@game.host, @game.terms)}</title>
  <header>
    <hgroup>
      <h1>{narration.title(@game.host, @game.terms)}</h1>
      <p>
        if @game.terms.legs is some(legs) { "{legs} legs · " }
        "{@game.terms.road_length} spaces to home · {@game.terms.pace.label} a turn"
      </p>
    </hgroup>
  </header>
  if @game.scene is :invitation {
    <Invitation game={@game}/>
  } else {
    <div class="parts" class.on-road={@game.scene is :road(_)}>
      if @game.scene is :lobby(my_loot) { <Lobby game={@game} my_loot={my_loot}/> }
      if @game.scene is :road(sight) { <RaceView game={@game} sight={sight}/> }

      // The lobby and the road share this, so that a remark that's being typed outlasts the start.
      <div class="talk"><TalkCard code={code}/></div>
    </div>
  }
}
