// The frequency that's written beside A0, the sensor's gain or the total.
import ./outcomes { all_clear, channel, has_height, headline, refusal, written }

// A0 should be 1.414 at 1 Hz, and 1.001 at 5 Hz.
fn geophone(factor: Str) -> Text {
  """
    Zeros (Hz): 0, 0
    Poles (Hz): -0.707 ± 0.707j
    {factor}
    Sensor gain: 170 V/(m/s)
    Digitizer gain: 400000 counts/V
    """
}

test "A0 is checked at the frequency in its label" {
  label = each("Normalization factor (at 5 Hz)", "A0 (at 5 Hz)", "A0 (5 Hz)")
  expect headline(geophone("{label}: 1.414")) == "This response is off by 41%."
}

expect refusal(geophone("A0 (at 1 Hz): 1.414 at 5 Hz")).line == 3

test "the sensor's gain is for the frequency in its label, or after a number with no unit" {
  gain = each("Sensor gain (at 1 Hz): 141.7 V/(m/s)", "Sensor gain: 141.7 at 1 Hz")
  text = "Natural frequency: 1 Hz\nDamping: 0.6\nA0: 1\n{gain}\nDigitizer gain: 400000 counts/V"
  expect headline(text) == all_clear and has_height(channel(text), 5.67e7)
  expect written(text).ends_with("CONSTANT 6.801790e+07\n")
}
