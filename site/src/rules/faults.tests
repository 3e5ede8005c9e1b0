// Wrong signs and mixed labels. Finding a lost gain or an unread line is tested in reading/.
import ../examples { Example }
import ../testing/outcomes {
  channel, contents_of, headline, is_cleared, judgment_of, reference_from,
}
import ../testing/samples { broadband_sheet, labeled_accelerometer }
import ../wording/comparisons
import ../wording/headlines { Tone }
import ./judgment

// A zero in the right half-plane, as some Güralp sensors have, calls for a negative A0.
fn roots_with(zero_sign: Int) -> Text {
  "Zeros (Hz): 0, 0, {zero_sign * 200}\nPoles (Hz): -0.02356 ± 0.02356j, -100"
}

test "signs have to multiply out, whichever of them are negative" {
  (zero, factor, gain) = (each(1, -1), each(1, -1), each(1, -1))
  (total, constant) = (each(1, -1), each(1, -1))
  text = """
    {roots_with(zero)}
    A0: {F64(factor) * 0.5} at 1 Hz
    Sensor gain: {gain * 800} V/(m/s)
    Total sensitivity: {total * 800} V/(m/s)
    CONSTANT {constant * 400}
    """

  expect is_cleared(text) == (factor == -zero and total == gain and constant == factor * total)
}

test "an A0 that the page works out leaves the polarity to the gain" {
  (zero, gain) = (each(1, -1), each(1, -1))
  file = contents_of("{roots_with(zero)}\nSensor gain: {gain * 800} V/(m/s)").channels[0]
  expect file.transfer().phase(1.0).to_radians().cos().is_near(F64(gain), 0.01)
}

test "an accelerometer whose sensitivity is labeled for velocity isn't cleared" {
  expect not is_cleared(labeled_accelerometer("m/s**2", "m/s"))
}

test "each gain's label has to name the right motion, in any format that has two" {
  (stage, total) = (each("m", "m/s", "m/s**2"), each("m", "m/s", "m/s**2"))
  expect is_cleared(labeled_accelerometer(stage, total))
    == (stage == "m/s**2" and total == "m/s**2")
  sheet =
    Example.sound.contents().replace("V/(m/s)", "V/({stage})").replace("s/(m/s)", "s/({total})")
  sac = """
    * INSTGAIN : 1500 ({stage})
    * SENSITIVITY : 6e8 ({total})
    ZEROS 3
    POLES 2
    -0.04 0.04
    -0.04 -0.04
    CONSTANT 6e8
    """

  for text in [sheet, sac] {
    expect is_cleared(text) == (stage == "m/s" and total == "m/s")
  }
}

test "a wrong sign comes before mixed labels, and those before an unread line, in either box" {
  (unit, total, tone, shown, reason) = each(
    (
      "m/s2",
      "-6e8",
      Tone.bad,
      "The sign of the sensitivity doesn't match the rest.",
      "the sign of the sensitivity in it doesn't match the rest.",
    ),
    (
      "m/s2",
      "6e8",
      Tone.bad,
      "The gains are labeled for different kinds of motion.",
      "its gains are labeled for different kinds of motion.",
    ),
    (
      "m/s",
      "6e8",
      Tone.unsure,
      "Line 7 wasn't understood, and could hold a pole.",
      "its line 7 wasn't understood, and could hold a pole.",
    ),
  )

  text =
    "{broadband_sheet.replace("m/s", unit)}\nTotal sensitivity: {total} counts/(m/s)\nKutub: 500"
  expect headline(text) == shown and headlines.tone(judgment_of(text)) == tone
  expect judgment.needs_a_look(channel(text))
  expect judgment_of(broadband_sheet, reference: text) == :not_compared
  expect reference_from(text) is :unusable(obstacle)
    and comparisons.why_not_compared(obstacle) == "The reference isn't used, since {reason}"
}
