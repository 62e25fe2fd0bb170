// Which leg is which. A single race counts as leg 1.
// - The present leg is the one that's being packed for or run.
// - The latest leg is the last to have started, so at camp it's the one before the present.
// - The shown leg is the one on the board. That's the latest, unless the player is holding another.
import ../../src/games { GameView, LegView }

pub fn present_leg(game: GameView) -> Int { game.expedition?.leg else 1 }

// Gives none until the start.
fn latest_leg(game: GameView) -> LegView? {
  :road(sight) = game.scene else return none
  leg = if game.expedition?.camp is none { present_leg(game) } else { present_leg(game) - 1 }
  LegView { leg, party: game.party, sight }
}

pub helper leg_picker(game: GameView) {
  // A finished leg that stays on the board, whatever happens in the expedition meanwhile.
  var held: LegView? = none

  pub live latest = latest_leg(game)
  pub live shown = @held else @latest
  pub live is_looking_back = @shown?.leg != @latest?.leg

  pub action show(leg: Int) {
    restart if running

    if leg == @shown?.leg { return }
    if leg == @latest?.leg {
      @held = none
    } else {
      @held = await Server.games.earlier_leg(game.code, leg)
    }
  }

  // The latest leg is held during a replay, or the start of the next would cut that short. An
  // earlier one is held until the player picks another.
  pub fn hold_while(is_mid_replay: Bool) {
    if @is_looking_back { return }
    @held = if is_mid_replay { @latest } else { none }
  }
}

pub view LegButtons(picker: leg_picker) {
  if picker.latest?.leg is some(latest) and latest > 1 {
    <div class="segmented legs" role="group" aria-label="The leg on the board">
      for leg in 1..=latest {
        <button aria-pressed={leg == picker.shown?.leg} on.click={picker.show(leg)}>
          "Leg {leg}"
        </button>
      }
    </div>
  }
}

pub view LookingBackNotice(picker: leg_picker) {
  if picker.is_looking_back
      and picker.shown?.leg is some(shown)
      and picker.latest?.leg is some(latest) {
    <p class="alert looking-back" role="status">
      <span>"You're looking back at leg {shown}."</span>
      <button class="link" on.click={picker.show(latest)}>"Back to leg {latest}"</button>
    </p>
  }
}
