// The wait between two legs, while everyone packs for the next.
import ../../src/games { Camp, Companion, GameView }
import ./countdown { Countdown }
import ./figures { TravelerIcon }
import ./lobby_view { PackingStatus }
import ./loot_picker { Coins }
import ./narration

pub view CampCard(game: GameView, camp: Camp, leg: Int, hoard: Int) {
  <div class="card stack camp pinned" class.mine={camp.my_loot is none} tabindex="-1">
    <div class="row">
      <h2 aria-live="polite">"Pack for leg {leg}"</h2>
      <Countdown due={camp.due}/>
    </div>
    <Coins game={game} packed={camp.my_loot} is_compact={true}/>
    <p role="status">
      if camp.my_loot is some(loot) {
        <strong>"You've packed {loot} coins."</strong>
        " You can change that until the leg starts."
      } else {
        "Your hoard has {hoard} coins. Pick a number, or one will be drawn for you."
      }
    </p>
  </div>
}

pub view ComingOrder(party: List<Companion>, camp: Camp, leg: Int) {
  <div class="card stack coming">
    <h2>"The order for leg {leg}"</h2>
    <ol class="list party">
      for seat in camp.order {
        <li>
          <TravelerIcon cloak={party[seat].cloak}/>
          <div>{narration.label(party[seat])}</div>
          <PackingStatus companion={party[seat]}/>
        </li>
      }
    </ol>
    <small class="muted">
      "The lowest total moves first. You set off once everyone has packed."
    </small>
  </div>
}
