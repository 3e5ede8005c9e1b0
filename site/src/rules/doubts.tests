import math
import ../testing/descriptions { roots }
import ../testing/outcomes { contents_of, is_cleared, only_channel }
import ../testing/samples { calibrated_geophone, high_poles, sound_files }
import ../wording/findings
import ./complex { Complex, origin, pair }
import ./judgment

// It has a damping of 0.6, and its poles are this far from the origin.
fn seismometer(length: F64, unit: RootUnit) -> Description {
  Description {
    zeros: roots([origin, origin]),
    poles: roots(pair(-0.6 * length, 0.8 * length)),
    unit,
  }
}

test "a usual sensor with the wrong label is doubted, unless that gives another usual period" {
  period = each(360.0, 240.0, 120.0, 100.0, 60.0, 40.0, 30.0, 20.0, 10.0, 5.0, 2.0, 1.0)
  expect period_doubt(seismometer(1.0 / period, :hertz)) is none
  expect period_doubt(seismometer(math.tau / period, :radians_per_second)) is none

  // 60, 40, 20, 10 and 5 s would show as 377, 251, 126, 63 and 31 s.
  too_long = period_doubt(seismometer(1.0 / period, :radians_per_second))
  expect (too_long is none) == [60.0, 40.0, 20.0, 10.0, 5.0].has(period)
  if too_long is some(it) {
    expect it.other_unit == :hertz and it.other.is_near(period, 1e-9)
    expect it.written.is_near(period * math.tau, 1e-9)
  }

  // 360, 240, 120, 60 and 30 s would show as 57, 38, 19, 9.5 and 4.8 s.
  too_short = period_doubt(seismometer(math.tau / period, :hertz))
  expect (too_short is none) == [360.0, 240.0, 120.0, 60.0, 30.0].has(period)
  if too_short is some(it) {
    expect it.other_unit == :radians_per_second and it.other.is_near(period, 1e-9)
    expect it.written.is_near(period / math.tau, 1e-9)
  }
}

test "the other unit's period has to be within a tenth of a usual one" {
  expect period_doubt(seismometer(1.0 / each(27.1, 32.9), :radians_per_second)) is not none
  expect period_doubt(seismometer(1.0 / each(26.9, 33.1), :radians_per_second)) is none
}

test "only a seismometer's own poles give a period to doubt" {
  filter = seismometer(1.0 / 30.0, :radians_per_second)
  later = filter.poles.map(pole => description.Root { ..pole, is_later: true })
  accelerometer = roots(pair(-222.1, 222.1) + [Complex(-1000.0, 0.0)])
  expect period_doubt(Description { poles: accelerometer }) is none
  expect period_doubt(Description { poles: accelerometer + later }) is none
}

test "a typed period isn't doubted, though the same poles would be if they were listed" {
  file = only_channel(
    each(calibrated_geophone.replace("1 Hz", "3 Hz"), high_poles.replace("120 s", "188 s"))
  )

  expect period_doubt(file) is none
  expect period_doubt(Description { ..file, calibration: none }) is not none
}

test "a listed pair that sets the period still is" {
  file = only_channel("Zeros: 0, 0\nPoles: -0.02 ± 0.0267j\nNatural frequency: 50\nDamping: 0.7")
  expect period_doubt(file)?.other.is_near(30.0, 0.1) == true
}

// A 1 Hz geophone with a damping of 0.707. Its A0 is 1.0008 at 5 Hz, 1.031 at 2 Hz, and √2 at 1 Hz.
const geophone_roots = "ZEROS 3\nPOLES 2\n-4.443 4.443\n-4.443 -4.443"

test "an A0 that rests on a guess isn't cleared in any format, and the line to add settles it" {
  (text, holder) = each(
    ("* SENSITIVITY : 100 (M/S)\n* A0 : 1.0008\n{geophone_roots}\nCONSTANT 100.08", "1.0008"),
    ("* SENSITIVITY : 100 (M/S)\n{geophone_roots}\nCONSTANT 100.08", "CONSTANT"),
    ("Gain: 100 counts/(m/s)\n{geophone_roots}\nCONSTANT 103.1", "CONSTANT"),
    ("Zeros: 0, 0\nPoles: -4.443 ± 4.443j\nA0: 1.0008", "1.0008"),
    (sound_files()[2].replace("B053F08", "#"), "1.0008"),
    (
      // The accelerometer's low poles are moved down to 22 Hz, so it's 11% lower at 10 Hz.
      sound_files()[3]
        .replace("<NormalizationFrequency>1</NormalizationFrequency>", "")
        .replace("-981", "-120")
        .replace("1009", "70")
        .replace("2.45957e13", "2.66e11"),
      "2.66e11",
    ),
  )

  whole = contents_of(text)
  :doubted(:guessed_frequency(doubt)) =
    judgment.judge(whole.channels[0], whole, none) else panic("It should be doubted.")
  advice = findings.how_to_settle(whole.channels[0], doubt)
  added = advice.cut_text("“").1?.cut_text("”").0 else panic("It should quote a line.")
  expect advice.ends_with(if holder == "CONSTANT" { "below CONSTANT." } else { "below A0." })
  settled =
    text.lines().map(line => if line.contains(holder) { "{line}\n{added}" } else { "{line}" })
  expect is_cleared(settled.join("\n"))
}

test "a CONSTANT rests on no guess if the sensitivity says where it was measured" {
  expect is_cleared("* SENSITIVITY : 100 (M/S) at 5 Hz\n{geophone_roots}\nCONSTANT 100.08")
}
