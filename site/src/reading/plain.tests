import ../rules/complex { Complex, pair }
import ../rules/description { Gain }
import ../testing/descriptions { points }
import ./numbers { Unreadable }

const sac = """
  * **********************************
  * NETWORK   (KNETWK): XX
  * STATION    (KSTNM): POS1
  * LOCATION   (KHOLE):
  * CHANNEL   (KCMPNM): HHZ
  * START             : 2026-03-01T00:00:00
  * SAMPLE RATE       : 100.0
  * INPUT UNIT        : M
  * OUTPUT UNIT       : COUNTS
  * INSTGAIN          : 1.500000e+03 (M/S)
  * SENSITIVITY       : 6.000000e+08 (M/S)
  * A0                : 2.0
  ZEROS\t4
  \t-9.000000e+01\t+0.000000e+00
  POLES\t2
  \t-4.000000e-02\t+3.000000e-02
  \t-4.000000e-02\t-3.000000e-02
  CONSTANT\t+1.200000e+09
  """

fn channels_in(text: Str) -> List<Description> { read(text).channels }

test "a SAC file is read with its header, and its unlisted zeros are at the origin" {
  [file] = channels_in(sac) else panic("There should be one channel.")
  expect file.name == "XX.POS1..HHZ, from 2026-03-01"
  expect points(file.zeros) == [origin, origin, origin, Complex(-90.0, 0.0)]
  expect points(file.poles) == pair(-0.04, 0.03) and file.poles[1].line == 17
  expect file.motion == :displacement and file.gain_motion == :velocity
  expect file.factor == 2.0 and file.sensitivity == 6e8 and file.constant == 1.2e9
  expect file.sensor_gain == 1500.0 and file.gains == [] and file.notes == []
}

test "a digitizer's gain can be added to a SAC file, to complete its chain" {
  expect channels_in("{sac}\nDigitizer gain: 4e5")[0].expected_sensitivity() == 6e8
}

test "a sensor's gain that's typed in takes the place of the header's" {
  expect channels_in("{sac}\nSensor gain: 750\nDigitizer gain: 4e5")[0].expected_sensitivity()
    == 3e8
}

test "a gain's frequency isn't taken for a gain" {
  expect channels_in("{sac}\nGain frequency: 0.02\nFrequency range: wide")[0].gains == []
}

test "a constant for nanometers is converted" {
  expect channels_in("* INPUT UNIT : NM\nZEROS 0\nCONSTANT 2")[0].constant?.is_near(2e9, 1.0)
    == true
}

test "several channels are kept apart, with or without headers" {
  bare = "ZEROS 1\nPOLES 1\n-1 0\nCONSTANT 7"
  files = channels_in("{bare}\n{sac}\n{sac}\n{bare}")
  expect files.map(file => file.constant else 0.0) == [7.0, 1.2e9, 1.2e9, 7.0]
  expect files.map(file => file.factor is none) == [true, false, false, true]
}

test "a datasheet is read, and says which lines it didn't use" {
  file = channels_in("""
    Name: Spare sensor
    Serial number: T3456
    Zeros (Hz): 0, 0
    Poles (Hz): -0.02 ± 0.01j,
      -80  # The anti-alias filter.
    Normalizing factor at 5 Hz: 80
    Sensitivity: 800 V/(m/s) at 2 Hz
    Digitizer gain (counts/V) = 4e5
    Total sensitivity: 3.2e8 counts/(m/s) @ 3 Hz
    """)[0]

  expect file.name == "Spare sensor" and file.unit == :hertz and file.motion == :velocity
  expect points(file.poles) == pair(-0.02, 0.01) + [Complex(-80.0, 0.0)]
  expect file.gains == [
    Gain { label: "sensor sensitivity", value: 800.0 },
    Gain { label: "digitizer gain", value: 4e5 },
  ]
  expect file.frequency == 5.0 and file.gain_frequency == 2.0 and file.sensitivity_frequency == 3.0
  expect file.sensitivity == 3.2e8 and file.output == "counts"
  expect file.notes == ["Not recognized, so not used: line 2."]
}

expect channels_in("Poles: -1\nSensor gain: 2 V/g")[0]
  is Description { motion: :acceleration, output: "V", .. }

expect channels_in("Dear Budi") == []

test "a mistake is reported with its line" {
  text = each(
    "ZEROS 2\nPOLES 1\n-1 1\n-1 -1",
    "ZEROS 2\nPOLES 99999999999",
    "ZEROS 2\nCONSTANT 1,5e9",
    "CONSTANT 1\n-1 1",
    "Zeros (Hz): 0\nPoles (rad/s): -1",
    "Poles: -1\nSensor gain: 2 x 750",
    "A0: 1\nA0: 2\nPoles: -1",
    "Poles: -1\nInput: Pa",
  )

  expect channels_in(text) fails Unreadable { line: 2, .. }
}

test "a pole on a line of its own joins the others, before them or after" {
  line = each("Pole: 500", "POLE 3 (rad/s): 500", "p3 = 500")
  [after] = channels_in("Poles: -1\n{line}") else panic("There should be one channel.")
  [before] = channels_in("{line}\n{line}\nPoles: -1") else panic("There should be one channel.")
  expect after.poles.map(pole => pole.at.re) == [-1.0, 500.0] and after.poles[1].line == 2
  expect before.poles.map(pole => pole.at.re) == [500.0, 500.0, -1.0]
}

expect points(channels_in("Zero: 0\nz2: -3")[0].zeros) == [origin, Complex(-3.0, 0.0)]

test "a line that could be a pole is kept in mind, and isn't taken for anything else" {
  line = each(
    "Pole 500",
    "Pole #3: 500",
    "Normalized poles: 500",
    "Gain stage pole: 500",
    "Zeros and poles: 500",
    "Kutub: 500",
    ", 500",
    "±5j",
  )

  [file] = channels_in("Poles: -1\n{line}") else panic("There should be one channel.")
  expect file.unread_lines == [2] and file.poles.size == 1
  expect file.factor is none and file.gains == [] and file.zeros == []
}

test "comments and paperwork raise no doubt" {
  line = each("# Pole: 500", "* Pole: 500", "Serial number: 3456", "Date: 2026-03-01", "Dear Budi")
  [file] = channels_in("Poles: -1\n{line}") else panic("There should be one channel.")
  expect file.unread_lines == [] and file.poles.size == 1
}

test "a note about the old sensor isn't taken for a gain" {
  expect channels_in("* Old gain: 750\n{sac}")[0].gains == []
}

test "no comment changes what's read, unless it's one of the header's fields" {
  topic = each("gain", "sensitivity", "poles", "zeros", "normalization", "generator", "constant")
  label = each("Old {topic}", "{topic} as found", "Total {topic} before the swap")
  comment = "* {label}{each(": 750", ": see the manual", " at 03:00")}"
  expect channels_in("{comment}\n{sac}") == channels_in("*\n{sac}")
  expect channels_in("{sac}\n{comment}") == channels_in(sac)
}

test "poles in millihertz aren't taken for hertz" {
  expect channels_in("Zeros: 0, 0\nPoles (mHz): -5.89 ± 5.89j") fails Unreadable { line: 2, .. }
}

test "a bare sensitivity isn't taken to be for m/s when the input is in nm/s" {
  expect channels_in("Input: nm/s\nTotal sensitivity: 0.6\nPoles: -1") fails Unreadable {
    line: 1,
    ..,
  }
}

test "a label's unit of frequency is honored, or else the number isn't used" {
  (unit, hertz) = each(
    ("Hz", 1.0),
    ("hertz", 1.0),
    ("mHz", 1e-3),
    ("kHz", 1e3),
    ("millihertz", 1e-3),
    ("µHz", 1e-6),
    ("rad/s", 0.159155),
    ("radians/sec", 0.159155),
    ("krad/s", 159.155),
  )

  label = each(" ({unit})", " in {unit}", " [{unit}]")
  poles = channels_in("Poles{label}: -1") catch _ { [] }
  expect poles.is_empty() == not 0.1 < hertz <= 1.0
  for file in poles {
    expect (file.transfer().poles[0].length() / 6.283185).is_near(hertz, hertz * 1e-5)
  }

  frequencies = channels_in("Poles: -1\nNormalization frequency{label}: 1") catch _ { [] }
  expect frequencies.is_empty() == (hertz != 1.0)
  for file in frequencies { expect file.frequency == hertz }
}

test "the input's unit is honored, or else the gain is refused" {
  (unit, size) = each(("m/s", 1.0), ("nm/s", 1e-9), ("cm/s", 1e-2), ("g", 9.80665))
  (label, is_bare) = (each("Total sensitivity", "Sensor gain"), each(true, false))
  gain: Text = if is_bare { "1" } else { "1 counts/({unit})" }
  files = channels_in("Poles:\nInput: {unit}\n{label}: {gain}") catch _ { [] }
  expect files.is_empty() == (is_bare and size != 1.0)
  for file in files { expect (file.transfer().scale * size).is_near(1.0, 1e-9) }
}

test "a normalization period isn't taken for A0" {
  file = channels_in("Poles: -1\nNormalization period: 50")[0]
  expect file.factor is none and file.unread_lines == [2]
}
