// Which of a sheet's lines are multiplied into its gain.
import ./outcomes {
  all_clear, broadband, channel, has_height, headline, is_refused, refusal, written,
}
import ./reference_samples

test "a second gain for the sensor or the digitizer is refused, with both lines" {
  (line, first) = each(
    ("System sensitivity: 6e8 counts/(m/s)", 4),
    ("Generator constant: 1500 V/(m/s)", 4),
    ("Sensor gain: 1500 V/(m/s)", 4),
    ("Bit weight: 2.5 µV/count", 5),
  )

  problem = refusal("{broadband}\n{line}")
  expect problem.line == 6 and problem.message.starts_with("Lines {first} and 6 ")
  expect problem.message.contains("“Total sensitivity: 6e8 counts/(m/s)”")
}

test "a sheet that's pasted twice is two channels" {
  files = reference_samples.read("{broadband}\n{broadband}").channels
  expect files.size == 2 and files.all(file => has_height(file, 6e8))
}

test "a sensitivity in dB isn't understood, and nor is a longer word with gain in it" {
  text = "{broadband}\n{each("Cross-axis sensitivity: -40 dB", "Calibrated against: 4021")}"
  expect headline(text) == "Line 6 wasn't understood, and could hold a pole."
  expect has_height(channel(text), 6e8) and written(text).ends_with("CONSTANT 3.429046e+17\n")
}

test "an amplifier's gain in dB is a stage" {
  text = "{broadband}\nPreamp gain: 20 dB"
  expect headline(text) == all_clear and has_height(channel(text), 6e9)
}
