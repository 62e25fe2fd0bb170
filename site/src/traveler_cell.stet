// The first cell of a traveler's row in a table.
import icons { Icon }
import ../../src/games { Companion }
import ./figures { TravelerIcon }
import ./narration

pub view TravelerCell(companion: Companion, has_crown: Bool = false) {
  <span class="who">
    <TravelerIcon cloak={companion.cloak}/>
    {narration.label(companion)}
    if has_crown { <Icon name={icons.crown}/> }
  </span>
}
