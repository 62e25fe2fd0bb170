// The rules, as a player needs them.
import ../../share/rulebook { hoard_per_leg, max_legs, max_loot, min_legs, min_loot }
import ./narration { lost_space_warning }

pub view HowToPlay() {
  <ol class="rules">
    <li>
      <h3>"Pack in secret"</h3>
      <p>
        "Take {min_loot} to {max_loot} coins. You see only your own pack until the race is over."
      </p>
    </li>
    <li>
      <h3>"Walk, or plant"</h3>
      <p>
        "On your turn, walk two spaces. Or walk one, and slip one of your coins to someone within two spaces of where you land. Bystanders see you slow down, but not who got it. If nobody is nearby, you walk on without being asked. That sometimes happens with an empty pack too, but never if it would give a secret away."
      </p>
    </li>
    <li>
      <h3>"Watch the chest"</h3>
      <p>
        "After each round it bounds three spaces toward the richest traveler on the road, and empties their pack if it reaches them. In a tie it wants the one farthest from home, and then the one who moves later."
      </p>
    </li>
    <li>
      <h3>"Get home rich"</h3>
      <p>
        "Your coins are safe once you're home, and the most coins win. If everyone just walks, the chest catches half of you, richest first. You have one step to spare, so your first plant won't make you late. {lost_space_warning}"
      </p>
    </li>
  </ol>
  <div class="expeditions">
    <h3>"Expeditions"</h3>
    <p>
      "An expedition is {min_legs} to {max_legs} races in a row, called legs, for three or more travelers. You begin with a hoard of {hoard_per_leg} coins for each leg. Each leg's loot comes out of it, and has to leave {min_loot} for each later leg. Nothing goes back in, and what's left at the end counts for nothing."
    </p>
    <p>
      "After a leg its packs open, and you camp and pack for the next. That starts when everyone has packed. If the camp's clock runs out before you've packed, your loot is drawn at random. The lowest total moves first, and whoever brings the most coins home over all the legs wins."
    </p>
  </div>
}
