// The part of the board that never moves.
import ./figures { CoinFigure }
import ./winding { Point, Winding, space_width }

pub view Scenery(winding: Winding) {
  live gate = winding.gate()

  <defs>
    <pattern id="bricks" width="64" height="40" patternUnits="userSpaceOnUse">
      <path class="mortar" d="M0 0H64M0 20H64M16 0V20M48 20V40"/>
    </pattern>
    <pattern id="tufts" width="173" height="97" patternUnits="userSpaceOnUse">
      <path class="tuft" d="M20 30l-3 -7m7 7v-9m4 9l3 -7M112 78l-3 -7m7 7v-9m4 9l3 -7"/>
      <circle class="flower" cx="78" cy="14" r="2.5"/>
    </pattern>
  </defs>
  <rect class="grass" width={winding.width()} height={winding.height()}/>
  <rect fill="url(#tufts)" width={winding.width()} height={winding.height()}/>
  <rect class="dungeon" width={winding.width()} height={@gate.y}/>
  <rect class="wall" y={@gate.y - 22} width={winding.width()} height="34"/>
  <rect fill="url(#bricks)" width={winding.width()} height={@gate.y + 12}/>
  <path class="lane" d={winding.path(-1, winding.home)}/>
  <svg width={winding.width()} height={@gate.y}>
    <path class="lane tunnel" d={winding.path(winding.lair, 0)}/>
  </svg>
  <path
    class="gate"
    transform="translate({@gate.x} {@gate.y})"
    d="M-27 14V-14A27 27 0 0 1 27 -14V14"
  />

  for space in winding.lair..=winding.home { <Space winding={winding} space={space}/> }
  for spot in winding.beyond_home() key spot.x {
    <Tree at={Point { x: spot.x + 18, y: spot.y - 14 }}/>
    <Tree at={Point { x: spot.x - 12, y: spot.y + 22 }}/>
  }
}

view Space(winding: Winding, space: Int) {
  live at = winding.point(space)
  live has_room_beside = @at.x + space_width < winding.width()

  <g class.indoors={space < 0} transform="translate({@at.x} {@at.y})">
    <ellipse class="space" rx="46" ry="25"/>
    if space == winding.home { <Cottage/> }
    if space == winding.lair { <Hoard/> }
    if space < 0 and space % 2 != 0 and @has_room_beside { <Torch/> }
    if space % 3 == 1 and space < winding.home - 1 and @has_room_beside {
      <Tree at={Point { x: space_width / 2, y: -32 }}/>
    }
    if space >= 0 {
      <text y="43">
        if space == 0 { "Gate" } else if space == winding.home { "Home" } else { "{space}" }
      </text>
    }
  </g>
}

view Tree(at: Point) {
  <g transform="translate({at.x} {at.y})">
    <path class="timber" d="M-3 0V-10H3V0Z"/>
    <path class="leaves" d="M0 -50L12 -30H7L18 -8H-18L-7 -30H-12Z"/>
  </g>
}

view Torch() {
  <g transform="translate({space_width / 2} -62)">
    <circle class="glow" r="34"/>
    <circle class="glow" r="20"/>
    <path class="timber" d="M-4 5H4L2 26H-2Z"/>
    <path class="flame" d="M0 -15Q12 2 0 7Q-12 2 0 -15Z"/>
  </g>
}

view Hoard() {
  for place in [(-22, 4), (-4, -6), (18, -2), (4, 9)] key place.0 {
    <g transform="translate({place.0} {place.1}) scale(1 .7)"><CoinFigure/></g>
  }
}

view Cottage() {
  <g class="cottage" transform="translate(0 -14)">
    <path fill="#8d8496" d="M20 -50V-74H31V-44Z"/>
    <path fill="#fbeed3" d="M-38 0V-40H38V0Z"/>
    <path fill="#b8452f" d="M-47 -38L0 -74L47 -38Z"/>
    <path class="timber" d="M-9 0V-20A9 9 0 0 1 9 -20V0Z"/>
    <path class="flame" d="M-30 -30h13v13h-13ZM17 -30h13v13h-13Z"/>
  </g>
}
