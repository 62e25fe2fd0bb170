// The form in which a host chooses a race's legs, road and pace.
import ../../share/rulebook {
  LegCount, Pace, RoadLength, Terms, max_legs, max_road_length, min_legs, min_road_length,
}
import ./narration

const usual_terms = Terms { road_length: 13, pace: :steady }
const expedition_road: RoadLength = 7

pub view TermsForm(suggested: Terms = usual_terms, on.open: Terms, children: view()) {
  var terms = suggested
  var has_set_road = false

  // A single race is one leg.
  fn choose_legs(legs: Int) {
    @terms.legs = LegCount.of(legs)
    if @has_set_road { return }
    @terms.road_length = if @terms.is_expedition() == suggested.is_expedition() {
      suggested.road_length
    } else if @terms.is_expedition() {
      expedition_road
    } else {
      usual_terms.road_length
    }
  }

  <form on.submit={await on.open(@terms)}>
    <label>
      "Kind of race"
      <select value={Int(@terms.legs else 1)} on.change={choose_legs(value)}>
        <option value="1">"A single race"</option>
        for legs in min_legs..=max_legs {
          <option value="{legs}">"An expedition of {legs} legs"</option>
        }
      </select>
    </label>
    <label>
      <span class="row">
        "Road length" <output class="end">"{@terms.road_length} spaces"</output>
      </span>
      <input
        type="range"
        aria-label="Road length"
        min={min_road_length}
        step="2"
        max={max_road_length}
        value={@terms.road_length}
        on.input={(@terms.road_length, @has_set_road) = (value, true)}
      />
      if @terms.is_expedition() {
        <small>"A road of {expedition_road} suits an expedition."</small>
      }
    </label>
    <label>
      "Time for a turn"
      <select value={edit @terms.pace}>
        for pace in Pace.all {
          <option value={pace.name}>{pace.label}</option>
        }
      </select>
    </label>
    <div class="row">
      <button class="primary">"Open the {narration.kind(@terms)}"</button>children()
    </div>
  </form>
}
