// Damages sound files in every way of some kind, and expects the all-clear only where it's true.
import ./reading/reader
import ./rules/contents { Contents }
import ./rules/judgment

fn read(text: Str) -> Contents {
  :readable(whole) = reader.read(text) else panic("It should be read.")
  whole
}

fn is_cleared(text: Str) -> Bool {
  whole = read(text)
  judgment.judge(whole.channels[0], whole, none) == :sound
}

// A zero in the right half-plane, as some Güralp sensors have, calls for a negative A0.
fn roots_with(zero_sign: Int) -> Text {
  "Zeros (Hz): 0, 0, {zero_sign * 200}\nPoles (Hz): -0.02 ± 0.02j, -100"
}

test "signs have to multiply out, whichever of them are negative" {
  (zero, factor, gain) = (each(1, -1), each(1, -1), each(1, -1))
  (total, constant) = (each(1, -1), each(1, -1))
  text = """
    {roots_with(zero)}
    A0: {F64(factor) * 0.5} at 1 Hz
    Sensor gain: {gain * 800} V/(m/s)
    Total sensitivity: {total * 800} V/(m/s)
    CONSTANT {constant * 400}
    """

  expect is_cleared(text) == (factor == -zero and total == gain and constant == factor * total)
}

test "an A0 that the page works out leaves the polarity to the gain" {
  (zero, gain) = (each(1, -1), each(1, -1))
  file = read("{roots_with(zero)}\nSensor gain: {gain * 800} V/(m/s)").channels[0]
  expect file.transfer().phase(1.0).to_radians().cos().is_near(F64(gain), 0.01)
}
