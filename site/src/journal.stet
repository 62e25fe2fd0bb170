// The story of a race so far, and where that leaves each traveler.
import icons { Icon }
import ../../src/games { Companion }
import ../../src/sight { Frame }
import ./figures { ChestIcon, CoinIcon, TravelerIcon }
import ./narration

// The newest comes first.
pub view Journal(frames: List<Frame>, party: List<Companion>, home: Int) {
  <div class="card stack">
    <h2>"The story so far"</h2>
    <div class="journal" role="group" aria-label="Earlier moves" tabindex="0">
      for round in reverse 1..=(frames.last()?.round else 0) {
        <h3>"Round {round}"</h3>
        for i, frame in frames.filter(it => it.round == round).reversed() key i {
          <Entry frame={frame} party={party} home={home}/>
        }
      }
    </div>
  </div>
}

pub view Entry(frame: Frame, party: List<Companion>, home: Int) {
  live reader = party.find_where(it => it.is_me) else panic("only its players see a race")

  <p class="entry" class.danger={frame.happening is :bit(_, _)}>
    match frame.happening {
      :walked(seat) | :planted(seat, _) => <TravelerIcon cloak={party[seat].cloak}/>
      else => <ChestIcon/>
    }
    <span>
      for i, phrase in narration.describe(frame, @reader, home) key i {
        match phrase {
          :words(words) => "{words}"
          :name(seat) => <bdi class="cloak-{party[seat].cloak.name}">{party[seat].name}</bdi>
        }
      }
    </span>
  </p>
}

pub view Travelers(frames: List<Frame>, party: List<Companion>, home: Int, round: Int, turn: Int?) {
  live frame = frames[frames.size - 1]

  <div class="card stack">
    <h2>"Round {round}"</h2>
    <ol class="list party" aria-label="Travelers, in the order of turns">
      for seat, companion in party {
        piece = @frame.pieces[seat]
        <li aria-current={if turn == seat { "step" }}>
          <TravelerIcon cloak={companion.cloak}/>
          <div>
            <span class="name">{narration.label(companion)}</span>
            <small>{narration.whereabouts(piece.space, @frame.chest, home)}</small>
          </div>
          if frames.any(it => it.happening is :bit(victim, _) and victim == seat) {
            <span class="badge danger">"Bitten"</span>
          }
          <span class="pack">
            if piece.coins is some(coins) {
              <CoinIcon/> "{coins}"
            } else {
              <Icon name={icons.backpack}/> "?"
            }
          </span>
        </li>
      }
    </ol>
  </div>
}
