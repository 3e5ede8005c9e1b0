// What the person has seen in the station's recordings, and the form where they say so.
import ./rules/checks { Measurement }
import ./rules/description { Description }

table Direction | label: Str {
  large         | "times too large"
  small         | "times too small"
}

var times: F64? = none
var direction = Direction.large
var hertz: F64? = 1.0

pub live is_complete = (@times else 0.0) > 0.0 and (@hertz else 0.0) > 0.0

pub fn measurement(file: Description) -> Measurement? {
  if not @is_complete { return none }
  ratio = if @direction == :large { try @times } else { 1.0 / (try @times) }
  checks.measure(file, ratio, try @hertz)
}

pub fn clear() { @times = none }

pub view ObservationForm() {
  <p class="muted">
    "Have you compared this station with a trusted one nearby? With the file as written, its amplitudes come out:"
  </p>
  <div class="sentence">
    <input aria-label="How many times" inputmode="decimal" value={edit @times}/>
    <select aria-label="Which way" value={edit @direction}>
      for choice in Direction.all { <option value={choice.name}>{choice.label}</option> }
    </select>
    <span>"at"</span>
    <input aria-label="Frequency of the comparison" inputmode="decimal" value={edit @hertz}/>
    <span>"Hz"</span>
  </div>
  if @times is not none and not @is_complete {
    <p class="warning" role="status">"This isn't used until both numbers are above zero."</p>
  }
}
