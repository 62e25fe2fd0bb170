// One race, from the invitation onward. Its address is what a host sends to their friends.
import tab
import ../../src/games
import ./layout { PlayerLayout }
import ./lobby_view { Invitation, Lobby }
import ./race_view { RaceView }

view GameScreen(code: Text) at "/races/{code}" in PlayerLayout {
  live game = await Server.games.one(code)
  live is_over = @game.scene is :road(sight) and sight.turn is none

  // A hidden tab isn't sent changes, but its title should still say when it's the player's turn.
  task watch_while_hidden {
    run while not @is_over and not tab.visible

    loop {
      await sleep(5s)
      Server.refresh()
    }
  }

  <title>"{@game.host}'s race"</title>
  <header>
    <hgroup>
      <h1>"{@game.host}'s race"</h1>
      <p>"{@game.terms.road_length} spaces to home · {@game.terms.pace.label} a turn"</p>
    </hgroup>
  </header>
  match @game.scene {
    :invitation => <Invitation game={@game}/>
    :lobby(my_loot) => <Lobby game={@game} my_loot={my_loot}/>
    :road(sight) => <RaceView game={@game} sight={sight}/>
  }
}
