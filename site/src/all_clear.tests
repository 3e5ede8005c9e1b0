// Damages sound files in every way of some kind, and expects the all-clear only where it's true.
import ./examples { Example }
import ./reading/reader
import ./rules/judgment
import ./testing/outcomes { channel, contents_of, is_cleared }
import ./wording/findings

// A zero in the right half-plane, as some Güralp sensors have, calls for a negative A0.
fn roots_with(zero_sign: Int) -> Text {
  "Zeros (Hz): 0, 0, {zero_sign * 200}\nPoles (Hz): -0.02356 ± 0.02356j, -100"
}

test "signs have to multiply out, whichever of them are negative" {
  (zero, factor, gain) = (each(1, -1), each(1, -1), each(1, -1))
  (total, constant) = (each(1, -1), each(1, -1))
  text = """
    {roots_with(zero)}
    A0: {F64(factor) * 0.5} at 1 Hz
    Sensor gain: {gain * 800} V/(m/s)
    Total sensitivity: {total * 800} V/(m/s)
    CONSTANT {constant * 400}
    """

  expect is_cleared(text) == (factor == -zero and total == gain and constant == factor * total)
}

test "an A0 that the page works out leaves the polarity to the gain" {
  (zero, gain) = (each(1, -1), each(1, -1))
  file = contents_of("{roots_with(zero)}\nSensor gain: {gain * 800} V/(m/s)").channels[0]
  expect file.transfer().phase(1.0).to_radians().cos().is_near(F64(gain), 0.01)
}

test "a missing zero isn't cleared because the curve is an unusual one" {
  // An accelerometer with a high-pass filter needs two zeros for velocity.
  expect not is_cleared(
    "Zeros: 0\nPoles: -0.06, -222.1±222.1j\nA0: 98660 at 1 Hz\nSensor gain: 1 V/(m/s)"
  )
}

test "a CONSTANT with a gain in it twice isn't cleared because A0 is right" {
  expect not is_cleared("* A0 : 1\nZEROS 3\nPOLES 2\n-0.04 0.04\n-0.04 -0.04\nCONSTANT 9e11")
}

// A sound accelerometer, if both units are for acceleration.
fn labeled_accelerometer(stage_unit: Str, total_unit: Str) -> Text {
  total = "<InputUnits><Name>{total_unit}</Name></InputUnits></InstrumentSensitivity>"
  Example.wrong_motion.contents()
    .replace("m/s", stage_unit)
    .replace("</InstrumentSensitivity>", total)
}

test "an accelerometer whose sensitivity is labeled for velocity isn't cleared" {
  expect not is_cleared(labeled_accelerometer("m/s**2", "m/s"))
}

test "each gain's label has to name the right motion, in any format that has two" {
  (stage, total) = (each("m", "m/s", "m/s**2"), each("m", "m/s", "m/s**2"))
  expect is_cleared(labeled_accelerometer(stage, total))
    == (stage == "m/s**2" and total == "m/s**2")
  sheet =
    Example.sound.contents().replace("V/(m/s)", "V/({stage})").replace("s/(m/s)", "s/({total})")
  sac = """
    * INSTGAIN : 1500 ({stage})
    * SENSITIVITY : 6e8 ({total})
    ZEROS 3
    POLES 2
    -0.04 0.04
    -0.04 -0.04
    CONSTANT 6e8
    """

  for text in [sheet, sac] {
    expect is_cleared(text) == (stage == "m/s" and total == "m/s")
  }
}

test "an unstable pole that's typed below StationXML isn't passed over" {
  expect reader.read(labeled_accelerometer("m/s**2", "m/s**2") + "Pole: 500")
      is :unreadable(problem)
    and problem.line == 35
}

test "a remark after a RESP file's pole doesn't take its place" {
  text = Example.gain_twice.contents()
    .replace("-4.443   4.443  0  0", "4.443 4.443 0 0 # was: 0 -4.443 4.443")
  expect channel(text).flags().has(:unstable_pole(0))
}

fn sound_files() -> List<Text> {
  [
    Example.sound.contents(),
    Example.missing_zero.contents().replace("ZEROS 5", "ZEROS 6"),
    Example.gain_twice.contents().replace("7.29E+10", "2.28E+09"),
    labeled_accelerometer("m/s**2", "m/s**2"),
  ]
}

test "an unstable pole in any format, on any line of any other, ends the all-clear" {
  text = sound_files()[each(0..4)]
  pole: Text = each(
    "Pole: 500",
    "POLES 1\n500 0",
    "B053F15-18 0 500 0 0 0",
    "<Pole><Real>500</Real><Imaginary>0</Imaginary></Pole>",
  )

  expect is_cleared(text)
  lines = text.lines().map(line => "{line}")
  for i in 0..=lines.size {
    damaged = (lines[..i] + [pole] + lines[i..]).join("\n")
    expect reader.read(damaged) is :unreadable(_) or not is_cleared(damaged)
  }
}

test "a remark at the end of any line changes nothing that's read" {
  text = sound_files()[each(0..3)]
  expect contents_of(text.replace("\n", " # was: 0 -1 0\n")) == contents_of(text)
}

test "nor does a comment in the middle of any of StationXML's numbers" {
  text = sound_files()[3]
  start = each(">-", ">1", ">2", ">4")
  expect contents_of(text.replace(start, "{start}<!-- was: -1 -->")) == contents_of(text)
}

// A 1 Hz geophone with a damping of 0.707. Its A0 is 1.0008 at 5 Hz, 1.031 at 2 Hz, and √2 at 1 Hz.
const geophone_roots = "ZEROS 3\nPOLES 2\n-4.443 4.443\n-4.443 -4.443"

test "an A0 that rests on a guess isn't cleared in any format, and the line to add settles it" {
  (text, holder) = each(
    ("* SENSITIVITY : 100 (M/S)\n* A0 : 1.0008\n{geophone_roots}\nCONSTANT 100.08", "1.0008"),
    ("* SENSITIVITY : 100 (M/S)\n{geophone_roots}\nCONSTANT 100.08", "CONSTANT"),
    ("Gain: 100 counts/(m/s)\n{geophone_roots}\nCONSTANT 103.1", "CONSTANT"),
    ("Zeros: 0, 0\nPoles: -4.443 ± 4.443j\nA0: 1.0008", "1.0008"),
    (sound_files()[2].replace("B053F08", "#"), "1.0008"),
    (
      // The accelerometer's low poles are moved down to 22 Hz, so it's 11% lower at 10 Hz.
      sound_files()[3]
        .replace("<NormalizationFrequency>1</NormalizationFrequency>", "")
        .replace("-981", "-120")
        .replace("1009", "70")
        .replace("2.45957e13", "2.66e11"),
      "2.66e11",
    ),
  )

  whole = contents_of(text)
  :doubted(:guessed_frequency(doubt)) =
    judgment.judge(whole.channels[0], whole, none) else panic("It should be doubted.")
  advice = findings.how_to_settle(whole.channels[0], doubt)
  added = advice.cut_text("“").1?.cut_text("”").0 else panic("It should quote a line.")
  expect advice.ends_with(if holder == "CONSTANT" { "below CONSTANT." } else { "below A0." })
  settled =
    text.lines().map(line => if line.contains(holder) { "{line}\n{added}" } else { "{line}" })
  expect is_cleared(settled.join("\n"))
}

test "a CONSTANT rests on no guess if the sensitivity says where it was measured" {
  expect is_cleared("* SENSITIVITY : 100 (M/S) at 5 Hz\n{geophone_roots}\nCONSTANT 100.08")
}
