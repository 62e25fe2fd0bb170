// The drawings of the game's characters. A figure stands at the origin of the SVG that it's in.
import ../../share/rulebook { Cloak }

// Every pack is drawn the same size, whatever is in it.
pub view TravelerFigure(cloak: Cloak, initial: Str = "", faces_left: Bool = false) {
  <g class="traveler cloak-{cloak.name}">
    <ellipse class="shadow" rx="17" ry="4.5"/>
    <g class.mirrored={faces_left}>
      <rect class="leather" x="-21" y="-33" width="16" height="22" rx="6"/>
      <path class="cloak" d="M-14 -2Q-14 -30 0 -33Q14 -30 15 -2Q0 3 -14 -2Z"/>
      <path class="cloak" d="M-12 -37Q-13 -47 -9 -56Q14 -53 13 -38Q12 -26 0 -26Q-11 -27 -12 -37Z"/>
      <ellipse class="face" cx="3" cy="-38" rx="7.5" ry="7"/>
      <circle class="ink" cx="1" cy="-39" r="1.4"/>
      <circle class="ink" cx="6.5" cy="-39" r="1.4"/>
    </g>
    if not initial.is_empty() { <text x="0.5" y="-6">{initial}</text> }
  </g>
}

pub view ChestFigure(is_biting: Bool = false) {
  <g class="chest" class.biting={is_biting}>
    <ellipse class="shadow" rx="34" ry="6"/>
    <path class="leather" d="M-23 -10V-1H-10V-10M10 -10V-1H23V-10"/>
    <rect class="mouth" x="-27" y="-50" width="54" height="22"/>
    <rect class="wood" x="-31" y="-32" width="62" height="25" rx="3"/>
    <path class="gold" d="M-25 -32h7v25h-7ZM18 -32h7v25h-7Z"/>
    <path class="bone" d="M-27 -32l4.5 -9 4.5 9 4.5 -8 4.5 8ZM9 -32l4.5 -8 4.5 8 4.5 -9 4.5 9Z"/>
    <path class="tongue" d="M-8 -35Q0 -40 8 -35Q12 -15 2 -14Q-9 -14 -8 -35Z"/>
    <g class="lid">
      <path
        class="bone"
        d="M-27 -49l4.5 8 4.5 -8 4.5 9 4.5 -9 4.5 8 4.5 -8 4.5 8 4.5 -8 4.5 9 4.5 -9 4.5 8 4.5 -8Z"
      />
      <path class="wood" d="M-32 -48Q-33 -72 -14 -72H14Q33 -72 32 -48Z"/>
      <path class="gold" d="M-25 -48V-68L-18 -72V-48ZM25 -48V-68L18 -72V-48Z"/>
      <path
        class="bone"
        d="M-15 -66L-2 -61Q-3 -53 -9 -53Q-16 -54 -15 -66ZM15 -66L2 -61Q3 -53 9 -53Q16 -54 15 -66Z"
      />
      <circle class="ink" cx="-7" cy="-58" r="2.3"/>
      <circle class="ink" cx="9" cy="-58" r="2.3"/>
    </g>
  </g>
}

pub view CoinFigure() {
  <g class="coin">
    <circle class="gold" r="10"/>
    <path class="stamp" d="M0 -5.5L4 0L0 5.5L-4 0Z"/>
  </g>
}

// ## The same figures, to go beside text

pub view TravelerIcon(cloak: Cloak) {
  <svg class="figure" viewBox="-30 -58 56 64" aria-hidden="true">
    <TravelerFigure cloak={cloak}/>
  </svg>
}

pub view ChestIcon() {
  <svg class="figure" viewBox="-37 -75 74 82" aria-hidden="true"><ChestFigure/></svg>
}

pub view CoinIcon() {
  <svg class="figure" viewBox="-11 -11 22 22" aria-hidden="true"><CoinFigure/></svg>
}
