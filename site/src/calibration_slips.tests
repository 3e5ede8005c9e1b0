// A slip in the unit of the listed poles is no slip in the natural frequency that's beside them.
import math
import ./rules/causes
import ./rules/comparison { Band, Baseline }
import ./rules/description { Description }
import ./rules/doubts
import ./rules/explanations
import ./testing/outcomes { only_channel }
import ./testing/samples { calibrated_accelerometer, calibrated_geophone, high_poles, recalibrated }

test "mending the unit gives what the right label would, even as to which poles give way" {
  right = high_poles.replace("-251.3", each("-251.3", "-0.037 ± 0.037j, -251.3"))
  file = only_channel(right.replace("rad/s", "Hz"))

  // A0 at 1 Hz is the same in either unit here, so it takes a reference to show the slip.
  baseline = Baseline { response: only_channel(right), band: Band { low: 0.01, high: 50.0 } }
  best = explanations.diagnose(file, none, baseline: baseline).suggested[0]
  expect best.causes == [:unit_mislabeled(:radians_per_second)] and best.fits()
  expect best.corrected.transfer() == only_channel(right).transfer()
}

test "a factor of 2π is given to the listed poles alone" {
  text = recalibrated.replace("(Hz)", "(rad/s)").replace("2304000", "5.715e8")
  file = only_channel(text)
  expect file.poles.size == 7
  corrected = causes.correct(file, [:roots_too_small])
  expect corrected.poles.size == 5 and corrected.poles[..2] == file.poles[..2]
  expect corrected.poles[2].at.re == -80.0 * math.tau
}

test "no slip, nor any pair of them, changes the typed frequency or damping" {
  file = only_channel(each(recalibrated, high_poles, "{calibrated_geophone}\nPoles: -80\nA0: 3"))
  typed = file.transfer().poles[0]
  possible = causes.possible_causes(file)
  for first in possible {
    once = causes.correct(file, [first])
    for corrected in [once] + possible.map(second => causes.correct(file, [first, second])) {
      poles = corrected.transfer().poles
      expect poles[0].minus(typed).length() < 1e-12 and poles[1] == poles[0].conjugate()
    }
  }
}

test "a sheet that lists no poles isn't told that they're in the wrong unit" {
  // This A0 is for rad/s.
  file = only_channel("{calibrated_accelerometer}\nA0: 98680 at 1 Hz")
  expect explanations.diagnose(file, none).suggested.map(it => it.causes)
    == [[:factor_converted_to(:radians_per_second)]]
  for cause in causes.possible_causes(file) {
    expect cause is not :unit_mislabeled(_) | :roots_too_small | :roots_too_large
  }
}

test "a typed period isn't doubted, though the same poles would be if they were listed" {
  file = only_channel(
    each(calibrated_geophone.replace("1 Hz", "3 Hz"), high_poles.replace("120 s", "188 s"))
  )

  expect doubts.period_doubt(file) is none
  expect doubts.period_doubt(Description { ..file, calibration: none }) is not none
}

test "a listed pair that sets the period still is" {
  file = only_channel("Zeros: 0, 0\nPoles: -0.02 ± 0.0267j\nNatural frequency: 50\nDamping: 0.7")
  expect doubts.period_doubt(file)?.other.is_near(30.0, 0.1) == true
}
