// A player's own pack, and the choice that they have on their turn.
import icons { Icon }
import ../../share/rulebook { Move, planting_stride, walking_stride }
import ../../src/games { GameView }
import ../../src/sight { Piece, Sight }
import ../../src/turns
import ./countdown { Countdown }
import ./figures { CoinIcon, TravelerIcon }
import ./legs { present_leg }
import ./narration

// `turn` is none while the board is catching up, unless it's the player's own.
pub view TurnCard(game: GameView, sight: Sight, mine: Piece, turn: Int?) {
  live coins = mine.coins else panic("a player sees their own pack")
  live is_walking_on = turn == sight.seat and game.turn_plays_itself
  live is_asked = turn == sight.seat and not game.turn_plays_itself

  <div class="card stack turn pinned" class.mine={@is_asked} tabindex="-1">
    <div class="row">
      <h2 aria-live="polite">
        match turn {
          some(_) if @is_asked => "Your turn"
          some(_) if @is_walking_on => "Walking on"
          some(seat) => "{game.party[seat].name}'s turn"
          none => "Watch the road…"
        }
      </h2>
      if turn is some(seat)
          and not game.party[seat].is_bot
          and not game.turn_plays_itself
          and game.turn_due is some(due) {
        <Countdown due={due}/>
      }
    </div>
    <div class="row my-pack">
      <p>"Your pack: " <strong>{narration.coins(@coins)}</strong></p>
      <span class="pile">
        for _coin in 0..@coins { <CoinIcon/> }
      </span>
    </div>
    if @is_asked {
      <Choices game={game} sight={sight} mine={mine}/>
    } else if @is_walking_on {
      reason: Str = if @coins == 0 { "your pack is empty" } else { "nobody is nearby" }
      <p role="status">"You're walking on because {reason}."</p>
    } else if mine.space == sight.home {
      <p class="muted">"You're home. The packs are opened when everyone is."</p>
    }
  </div>
}

view Choices(game: GameView, sight: Sight, mine: Piece) {
  action make(move: Move) {
    skip if running

    await Server.turns.move(game.code, sight.round, move, present_leg(game))
  }

  <button class="primary large" disabled={make.running} on.click={make(:walk)}>
    <Icon name={icons.footprints}/>
    if mine.space + walking_stride >= sight.home { "Walk home" } else { "Walk two spaces" }
  </button>
  if mine.coins == 0 {
    <p class="muted">"You have no coin to plant."</p>
  } else if sight.within_reach.is_empty() {
    <p class="muted">"Nobody is near enough to plant a coin on."</p>
  } else {
    <p class="muted">
      if mine.space + planting_stride == sight.home { "Or creep home" } else { "Or walk one" }
      ", and plant a coin on:"
    </p>
    <div class="marks">
      for seat in sight.within_reach {
        companion = game.party[seat]
        <button
          aria-label="Plant a coin on {companion.name}"
          disabled={make.running}
          on.click={make(:plant(seat))}
        >
          <TravelerIcon cloak={companion.cloak}/>
          <span>{companion.name}</span>
        </button>
      }
    </div>
    <small class="muted">
      if mine.space + planting_stride == sight.home {
        "Either way, you're home this turn."
      } else if (sight.home - mine.space) % walking_stride == planting_stride {
        <span>"You have a step to spare, so that won't make you late."</span>
        " {narration.lost_space_warning}"
      } else {
        "That would get you home a round later."
      }
    </small>
  }
}
