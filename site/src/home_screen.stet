// A player's races, and the ways to get into another.
import ../../src/home
import ../../src/lobby
import ./layout { PlayerLayout }
import ./terms_form { TermsForm }

view HomeScreen() at "/" in PlayerLayout {
  live races = await Server.home.open_races()

  <h1>"Your races"</h1>
  <ul class="list">
    for race in @races {
      <li>"{race.host}'s race, {race.terms.road_length} spaces"</li>
    }
  </ul>
  <TermsForm on.open={_ = await Server.lobby.open(value)}/>
}
