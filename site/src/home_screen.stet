// A player's races, and the ways to get into another.
import router
import ../../share/codes
import ../../src/home { OpenRace }
import ../../src/lobby
import ./direction { Listed }
import ./figures { ChestIcon, TravelerIcon }
import ./layout { Field, PlayerLayout }
import ./narration
import ./record_card { RecordCard }
import ./terms_form { TermsForm }

view HomeScreen() at "/" in PlayerLayout {
  live races = await Server.home.open_races()
  live record = await Server.home.record()

  <h1>"Your races"</h1>
  <div class="with-aside">
    <div class="stack">
      if @races.is_empty() {
        <div class="empty no-races">
          <ChestIcon/>
          <p>
            "You aren't in a race, and the chest is getting hungry. Host one, or join a friend's."
          </p>
        </div>
      }
      for race in @races { <RaceCard race={race}/> }
      if @record.races > 0 { <RecordCard record={@record}/> }
    </div>
    <div class="stack">
      <div class="card stack">
        <h2>"Host a race"</h2>
        <TermsForm
          on.open={
            code = await Server.lobby.open(value)
            router.push("/races/{code}")
          }
        />
      </div>
      <JoinCard/>
    </div>
  </div>
}

view RaceCard(race: OpenRace) {
  <a class="card row race" href="/races/{race.code}">
    <div>
      <h2>{narration.title(race.host, race.terms)}</h2>
      <p class="muted">
        if race.terms.legs is some(legs) { "{legs} legs · " }
        "{race.terms.road_length} spaces · "
        <Listed text={race.party.map(it => copy it.name).join(", ")}/>
      </p>
    </div>
    <div class="crowd wide-only">
      for companion in race.party { <TravelerIcon cloak={companion.cloak}/> }
    </div>
    match race.status {
      :my_turn => <span class="badge primary">"Your turn"</span>
      :time_to_pack => <span class="badge primary">"Time to pack!"</span>
      :needs_packing => <span class="badge warning">"Pack your loot"</span>
      :racing => <span class="badge">"On the road"</span>
      :camping => <span class="badge">"At camp"</span>
      :gathering => <span class="badge">"Gathering"</span>
    }
  </a>
}

view JoinCard() {
  fn join(typed: Text) {
    code = codes.from_typed(typed)
    await Server.lobby.join(code)
    router.push("/races/{code}")
  }

  <form class="card" data-never-store="" on.submit={await join(form)}>
    <h2>"Join a friend's race"</h2>
    <Field label="Their code" name="typed" placeholder="ABCD 2345" required autocomplete="off"/>
    <button>"Join the race"</button>
  </form>
}
