// What the person has seen in the station's recordings, and the form where they say so.
import ./rules/checks { Measurement }
import ./rules/description { Description }
import ./rules/transfer { Transfer }

table Direction | label: Str {
  large         | "times too large"
  small         | "times too small"
}

var times: F64? = none
var direction = Direction.large
var hertz: F64? = 1.0

// The ratio is that of the recordings to this response, and says nothing of any other.
var compared: Transfer? = none

live is_complete = (@times else 0.0) > 0.0 and (@hertz else 0.0) > 0.0

pub fn measurement(file: Description) -> Measurement? {
  if not @is_complete or @compared != file.transfer() { return none }
  ratio = if @direction == :large { try @times } else { 1.0 / (try @times) }
  checks.measure(file, ratio, try @hertz)
}

pub fn clear() { @times = none }

pub view ObservationForm(file: Description) {
  <p class="muted">
    "Have you compared this station with a trusted one nearby? With the file as written, its amplitudes come out:"
  </p>
  <div class="sentence">
    <input
      aria-label="How many times"
      inputmode="decimal"
      value={edit @times}
      on.input={@compared = file.transfer()}
    />
    <select aria-label="Which way" value={edit @direction}>
      for choice in Direction.all { <option value={choice.name}>{choice.label}</option> }
    </select>
    <span>"at"</span>
    <input aria-label="Frequency of the comparison" inputmode="decimal" value={edit @hertz}/>
    <span>"Hz"</span>
  </div>
  if @times is not none and not @is_complete {
    <p class="warning" role="status">"This isn't used until both numbers are above zero."</p>
  } else if @is_complete and @compared != file.transfer() {
    <p class="warning" role="status">
      "The response has changed since you entered this, so it isn't used. "
      <button class="small" on.click={@compared = file.transfer()}>"Use it anyway"</button>
    </p>
  }
}
