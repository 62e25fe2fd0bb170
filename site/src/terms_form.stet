// The form in which a host chooses a race's road and pace.
import ../../share/rulebook { Pace, Terms, max_road_length, min_road_length }

const usual_terms = Terms { road_length: 13, pace: :steady }

pub view TermsForm(suggested: Terms = usual_terms, on.open: Terms, children: view()) {
  var terms = suggested

  <form on.submit={await on.open(@terms)}>
    <label>
      <span class="row">
        "Road length" <output class="end">"{@terms.road_length} spaces"</output>
      </span>
      <input
        type="range"
        aria-label="Road length"
        min={min_road_length}
        step="2"
        max={max_road_length}
        value={edit @terms.road_length}
      />
    </label>
    <label>
      "Time for a turn"
      <select value={edit @terms.pace}>
        for pace in Pace.all {
          <option value={pace.name}>{pace.label}</option>
        }
      </select>
    </label>
    <div class="row"><button class="primary">"Open the race"</button>children()</div>
  </form>
}
