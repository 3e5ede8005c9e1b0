// The chart's legend, which also gives each curve's value at one frequency.
import ../figures
import ../rules/transfer { Transfer }

pub view Readout(
  edit hertz: F64?,
  written: Transfer,
  corrected: Transfer?,
  reference: Transfer?,
  is_rescaled: Bool,
) {
  <div class="readout">
    <label>
      "At"<input aria-label="Frequency to read at" inputmode="decimal" value={edit @hertz}/>"Hz"
    </label>
    <span class="key">"As written{value_at(written, @hertz)}"</span>
    if corrected is some(curve) {
      <span class="key corrected">"Corrected{value_at(curve, @hertz)}"</span>
    }
    if reference is some(curve) {
      name = if is_rescaled { "Reference, made equal at 1 Hz" } else { "Reference" }
      <span class="key reference">"{name}{value_at(curve, @hertz)}"</span>
    }
  </div>
}

fn value_at(curve: Transfer, frequency: F64?) -> Text {
  hertz = frequency else return ""
  if hertz <= 0.0 { return "" }
  ": {figures.number(curve.amplitude(hertz), digits: 3)}, {figures.signed(curve.phase(hertz), 0)}°"
}
