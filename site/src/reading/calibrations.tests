import math
import ../rules/complex { Complex, origin, pair }
import ../rules/judgment
import ../testing/descriptions { points }
import ../testing/outcomes { contents_of, is_refused, only_channel, refusal, written }
import ../testing/samples {
  calibrated_accelerometer, calibrated_geophone, geophone_gains, high_poles, old_sensor,
  recalibrated, station_sac, station_sheet,
}

test "each way of writing the two numbers gives the same geophone" {
  natural = each(
    "Natural frequency: 2 Hz",
    "Natural frequency: 2",
    "NATURAL FREQUENCY = 0.2e1Hz",
    "Natural frequency (hertz): 2",
    "Natural period: 0.5 s",
    "Natural period: .5",
    "Natural period: 5e-1s",
    "Natural period (sec): 0.5  # Measured in May.",
  )

  damping = each("Damping: 0.6", "Damping: 60%", "damping: 60 %", "Damping (%): 60")
  file = only_channel(
    each("{natural}\n{damping}\n{geophone_gains}", "{damping}\n{geophone_gains}\n{natural}")
  )
  expect points(file.poles) == pair(-1.2, 1.6) and file.unit == :hertz
  expect points(file.zeros) == [origin, origin] and file.frequency == 200.0
  expect file.unread_lines == []
    and file.notes == [
      "The natural frequency and damping give the poles −1.2 ± 1.6j Hz.",
      "The sheet is for velocity and lists no poles or zeros, so it gets two zeros at the origin.",
      "It's normalized at 200 Hz, which is 100 times its natural frequency.",
    ]
}

test "only a velocity sheet that lists no poles gets zeros or a frequency, if it has none" {
  (lines, zeros, hertz) = each(
    ("", 2, some(100.0)),
    ("Poles:\nZeros:", 2, some(100.0)),
    ("Sensor gain: 170 V/(m/s) at 10 Hz", 2, some(100.0)),
    ("Zeros: 0", 1, some(100.0)),
    ("Frequency: 5 Hz", 2, some(5.0)),
    ("A0: 1 at 10 Hz", 2, some(10.0)),
    ("Poles (Hz): -80", 0, none),
    ("Poles (Hz): -0.7 ± 0.7j", 0, none),
    ("Sensor gain: 2.5 V/g", 0, none),
    ("Input: m", 0, none),
    ("Input: m/s2", 0, none),
  )

  file = only_channel("Natural frequency: 1\nDamping: 0.6\n{lines}")
  expect file.zeros.size == zeros and file.frequency == hertz
}

test "an accelerometer has just the two poles" {
  file = only_channel(calibrated_accelerometer)
  expect points(file.poles) == pair(-30.0, 40.0) and file.zeros == [] and file.frequency is none
}

test "the two poles are the same whichever unit the listed roots are in" {
  list = each("Poles", "Zeros") + each(" (Hz)", " (rad/s)", "")
  natural = each("Natural frequency: 0.5", "Natural period: 2")
  file = only_channel("{list}: -80\n{natural}\nDamping: 0.6")
  for i, expected in pair(-0.6 * math.pi, 0.8 * math.pi) {
    expect file.transfer().poles[i].minus(expected).length() < 1e-12
  }

  expect (file.unit == :hertz) == list.contains("Hz")
  expect points(file.poles + file.zeros).has(Complex(-80.0, 0.0))
}

test "the note names the poles that gave way, if any did" {
  expect only_channel(recalibrated).notes == [
    "The natural frequency and damping give the poles −0.006 ± 0.008j Hz. The listed −0.00589 ± 0.00589j gave way to −0.006 ± 0.008j Hz.",
  ]

  expect only_channel(high_poles).notes == [
    "The natural frequency and damping give the poles −0.005891667 ± 0.005893446j Hz, or −0.03701843 ± 0.03702961j rad/s.",
  ]
}

test "a stated A0 is checked against the new curve" {
  // Two poles at −1.6 Hz bring the curve at 10 Hz down by 1 + 0.16².
  whole = contents_of("{old_sensor}\nNatural frequency: 1.6\nDamping: 1")
  expect judgment.judge(whole.channels[0], whole, none) is :misscaled(worst)
    and worst.is_near(1.0256, 1e-9)
}

test "a bad pole is flagged, though it's near the natural frequency" {
  (poles, left) = each(
    ("0.00589 ± 0.00589j", "0.00589 ± 0.00589j"),
    ("-0.00589 + 0.00589j", "−0.00589 + 0.00589j"),
    ("-0.006 + 0.008j", "−0.006 + 0.008j"),
    ("-0.00589 0.00589, -0.00589 -0.00598", "−0.00589 + 0.00589j and −0.00589 − 0.00598j"),
  )

  whole = contents_of(recalibrated.replace("-0.00589 ± 0.00589j", poles))
  file = whole.channels[0]
  expect judgment.judge(file, whole, none) == :flagged
  expect file.flags().any(flag => file.flagged_root(flag).line == 2)
  expect file.notes[0].ends_with("Hz. A flagged pole doesn't give way, which leaves {left}.")
}

test "a damping of zero or less is flagged at its line" {
  file = only_channel(calibrated_geophone.replace("0.6", each("0", "-0.6", "-1", "-125%")))
  expect file.flags().map(flag => file.flagged_root(flag).line else 0) == [2, 2]
}

test "another unit, or a number that isn't above zero, is refused with its line" {
  (line, message) = each(
    ("Natural frequency: 0 Hz", "The natural frequency has to be above zero."),
    ("Natural frequency: -1", "The natural frequency has to be above zero."),
    ("Natural period: 0 s", "The natural period has to be above zero."),
    ("Natural frequency: 6.28 rad/s", "Give the natural frequency in Hz"),
    ("Natural frequency (rad/s): 6.28", "Give the natural frequency in Hz"),
    ("Natural frequency: 8 mHz", "Give the natural frequency in Hz"),
    ("Natural frequency: 1 s", "Give the natural frequency in Hz"),
    ("Natural period: 1 Hz", "Give the natural period in seconds"),
    ("Natural period: 100ms", "Give the natural period in seconds"),
    ("Natural period (min): 2", "Give the natural period in seconds"),
    ("Natural frequency: 4,5 Hz", "A comma between digits"),
    ("Natural frequency: about 1 Hz", "Expected a number, but found “about 1 Hz”."),
  )

  problem = refusal(calibrated_geophone.replace("Natural frequency: 1 Hz", line))
  expect problem.line == 1 and problem.message.starts_with(message)
}

expect refusal(calibrated_geophone.replace("0.6", each("0.6 Hz", "3 dB", "0,6", "60‰"))).line == 2

test "a SAC file doesn't use the lines, wherever they are and whatever they say" {
  lines = each(
    "Natural period: 100 s\nDamping: 0.6",
    "Natural frequency: 0 rad/s\nDamping: 0.6",
    "Damping: 0.6",
    "Natural period: 100 s\nDamping: 0.6\nNatural frequency: 1\nDamping: 0.7",
    "* Natural period: 100 s\n* Damping: 0.6",
  )

  sac = "* NETWORK : XX\n{station_sac}"
  text = each("{lines}\n{sac}", "{sac}\n{lines}", sac.replace("ZEROS", "{lines}\nZEROS"))
  expect only_channel(text) == only_channel(text.replace("Natural", "A").replace("Damping", "B"))
}

test "the limit on poles counts both those that are listed and those that result" {
  expect only_channel("{calibrated_geophone}\nPoles (Hz): {"-80, ".repeat(98)}").poles.size == 100
  expect only_channel("{calibrated_geophone}\nPoles (Hz): {"-1 ± 1j, ".repeat(50)}").poles.size == 2
  poles = each("-80, ".repeat(99), "-1 ± 1j, ".repeat(51))
  expect refusal("{calibrated_geophone}\nPoles (Hz): {poles}") == numbers.too_many()
}

const faster = calibrated_geophone.replace("1 Hz", "2 Hz")

test "named sheets are two channels" {
  [z, n] = contents_of("Name: Z\n{calibrated_geophone}\nName: N\n{faster}").channels
    else panic("There should be two channels.")
  expect z.name == "Z" and points(z.poles) == pair(-0.6, 0.8)
  expect n.name == "N" and points(n.poles) == pair(-1.2, 1.6)
}

test "a second frequency or period, or a second damping, begins another channel" {
  first = each(calibrated_geophone, "{calibrated_geophone}\nPoles (Hz): -80")
  second = each(
    faster,
    "Natural period: 0.5\nDamping: 0.6\n{geophone_gains}",
    "Damping: 0.6\n{geophone_gains}\nNatural frequency: 2",
  )

  files = contents_of("{first}\n{second}").channels
  expect files.map(file => points(file.poles[..2])) == [pair(-0.6, 0.8), pair(-1.2, 1.6)]
  expect files.map(file => file.expected_sensitivity() else 0.0) == [6.8e7, 6.8e7]
}

test "a sheet is read beside a SAC file's channel" {
  sac = "Name: S\n{station_sac}\nDamping: 0.7"
  after = contents_of("{sac}\nName: Z\n{calibrated_geophone}\nName: N\n{faster}").channels
  expect after.map(file => file.calibration?.hertz else 0.0) == [0.0, 1.0, 2.0]
  before = contents_of("Name: Z\n{recalibrated}\n{sac}").channels
  expect before.map(file => file.calibration?.hertz else 0.0) == [0.01, 0.0]
}

test "one number without the other isn't used, and a note says what's lacking" {
  (line, lack) = each(
    ("Natural period: 100 s", "The damping is lacking, so the natural period"),
    ("Natural frequency: 0.01", "The damping is lacking, so the natural frequency"),
    ("Damping: 0.6", "The natural frequency or period is lacking, so the damping"),
  )

  unknown = only_channel("{station_sheet}\nKutub: 1")
  expect only_channel("{station_sheet}\n{line}")
    == Description { ..unknown, notes: unknown.notes + ["{lack} on line 6 isn't used."] }
}

test "a sheet with one of the two numbers and no poles has no channel" {
  whole = contents_of(calibrated_geophone.replace("Damping: 0.6", each("", "Damping: unknown")))
  expect whole.channels == []
  expect whole.notes == ["The damping is lacking, so the natural frequency on line 1 isn't used."]
}

test "such a channel isn't dropped from among others, nor does it borrow their numbers" {
  short = calibrated_geophone.replace("Damping: 0.6\n", "")
  (text, line) = each(
    ("{short}\n{faster}", 1),
    ("{faster}\n{short}", 6),
    ("Name: Z\n{short}\nName: N\n{faster}", 6),
  )

  expect refusal(text).line == line and refusal(text).message.contains(" The damping is lacking")
}

expect refusal("{each("", "Poles: -1")}\nNatural frequency: {each("0", "1 rad/s")}").line == 2

test "a remark on the damping isn't a number, and holds nothing back" {
  file = only_channel("{station_sheet}\nDamping: see the manual\nDamping:")
  expect file.unread_lines == [] and file.notes == ["Not recognized, so not used: lines 6, 7."]
}

test "a sheet with both a frequency and a period is told that, and not that it lacks a damping" {
  problem = refusal(calibrated_geophone.replace("Hz\n", "Hz\nNatural period: 1 s\n"))
  expect problem.message.starts_with("The natural frequency is given twice, on lines 1 and 2.")
  expect not problem.message.contains("lacking")
}

test "wherever one sheet repeats either number, the refusal names both lines" {
  (extra, name, own) = each(
    ("Natural period: 1 s", "natural frequency", 2),
    ("Natural frequency: 2 Hz", "natural frequency", 2),
    ("Damping: 60%", "damping", 3),
  )

  lines = "Name: Z\n{calibrated_geophone}".lines().map(line => "{line}")
  at = each(0..=lines.size)
  (first, second) = if at < own { (at + 1, own + 1) } else { (own, at + 1) }
  problem = refusal((lines[..at] + [extra] + lines[at..]).join("\n"))
  expect problem.message.starts_with("The {name} is given twice, on lines {first} and {second}.")
  expect not problem.message.contains("lacking")
}

test "an absurd frequency or period is refused" {
  line = each("Natural period: 1e-320 s", "Natural frequency: 1e300 Hz")
  expect refusal(calibrated_geophone.replace("Natural frequency: 1 Hz", line)).line == 1
}

test "a frequency or period is read just from 10⁻⁶ to 10⁶, and then its download can be read" {
  (label, digits) = (each("frequency", "period"), each("1", "0.9999999", "1.0000001"))
  for exponent in -323..=308 {
    text = calibrated_geophone.replace("frequency: 1 Hz", "{label}: {digits}e{exponent}")
    is_in_range = -6 < exponent < 6
      or (exponent == -6 and digits != "0.9999999")
      or (exponent == 6 and digits != "1.0000001")
    expect is_refused(text) == not is_in_range
    if is_in_range {
      expect only_channel(written(text)).constant?.is_near(6.8e7, 1e4) == true
    }
  }
}
