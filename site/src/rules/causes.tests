import ../examples { Example }
import ../testing/outcomes { channel, contents_of, only_channel }
import ../testing/samples {
  calibrated_accelerometer, calibrated_geophone, high_poles, listed_geophone,
  mislabeled_accelerometer, recalibrated,
}
import ../wording/slips
import ./comparison { Band }
import ./explanations { diagnose }

// A slip in the unit of the listed poles is no slip in the natural frequency that's beside them.

test "mending the unit gives what the right label would, even as to which poles give way" {
  right = high_poles.replace("-251.3", each("-251.3", "-0.037 ± 0.037j, -251.3"))
  file = only_channel(right.replace("rad/s", "Hz"))

  // A0 at 1 Hz is the same in either unit here, so it takes a reference to show the slip.
  baseline = Baseline { response: only_channel(right), band: Band { low: 0.01, high: 50.0 } }
  best = explanations.diagnose(file, none, baseline: baseline).suggested[0]
  expect best.causes == [:unit_mislabeled(:radians_per_second)] and best.fits()
  expect best.corrected.transfer() == only_channel(right).transfer()
}

test "a factor of 2π is given to the listed poles alone" {
  text = recalibrated.replace("(Hz)", "(rad/s)").replace("2304000", "5.715e8")
  file = only_channel(text)
  expect file.poles.size == 7
  corrected = correct(file, [:roots_too_small])
  expect corrected.poles.size == 5 and corrected.poles[..2] == file.poles[..2]
  expect corrected.poles[2].at.re == -80.0 * math.tau
}

test "no slip, nor any pair of them, changes the typed frequency or damping" {
  file = only_channel(each(recalibrated, high_poles, "{calibrated_geophone}\nPoles: -80\nA0: 3"))
  typed = file.transfer().poles[0]
  possible = possible_causes(file)
  for first in possible {
    once = correct(file, [first])
    for corrected in [once] + possible.map(second => correct(file, [first, second])) {
      poles = corrected.transfer().poles
      expect poles[0].minus(typed).length() < 1e-12 and poles[1] == poles[0].conjugate()
    }
  }
}

test "a sheet that lists no poles isn't told that they're in the wrong unit" {
  // This A0 is for rad/s.
  file = only_channel("{calibrated_accelerometer}\nA0: 98680 at 1 Hz")
  expect explanations.diagnose(file, none).suggested.map(it => it.causes)
    == [[:factor_converted_to(:radians_per_second)]]
  for cause in possible_causes(file) {
    expect cause is not :unit_mislabeled(_) | :roots_too_small | :roots_too_large
  }
}

// A SAC file gets its zeros at the origin from the sensitivity's label, even if that's wrong.

// `zeros` is how many it has for displacement, and `factor` is A0 at 1 Hz where the curve is flat.
table Sensor    | zeros: Int | flat_for: Motion | factor: F64 | poles: Str {
  broadband     | 3          | :velocity        | 5e8         | "-0.04 ± 0.04j, -500 ± 500j, -1000"
  accelerometer | 2          | :acceleration    | 9.866e7     | "-222.1 ± 222.1j, -1000"
}

// What a converter writes for `input`, from a response to `real` that it's told is for `label`.
fn converted(sensor: Sensor, real: Motion, label: Motion, input: Motion) -> Description? {
  zeros = sensor.zeros - real.order + label.order - input.order
  if zeros < 0 { return none }
  factor = sensor.factor * math.tau.powi(real.order - sensor.flat_for.order)
  whole = contents_of("""
    * INPUT UNIT : {input.unit}
    * SENSITIVITY : 1.07e5 ({label.unit})
    * A0 : {factor}
    ZEROS {zeros}
    Poles: {sensor.poles}
    CONSTANT {factor * 1.07e5}
    """)
  whole.channels[0]
}

test "whichever motion was taken for whichever other, the real sensor is among the suggestions" {
  sensor = each(Sensor.broadband, Sensor.accelerometer)
  (real, label, input) = (Motion.all[each(0..3)], Motion.all[each(0..3)], Motion.all[each(0..3)])
  file = converted(sensor, real, label, input) else return
  truth = converted(sensor, real, real, input) else panic("The right label leaves enough zeros.")
  suggested = diagnose(file, none).suggested
  expect suggested.is_empty() == (label == real)
  expect label == real or suggested.any(it => it.fits() and is_same(it.corrected, truth))
}

fn is_same(file: Description, truth: Description) -> Bool {
  file.transfer() == truth.transfer()
    and file.gain_motion == truth.gain_motion
    and (file.factor, file.sensitivity) == (truth.factor, truth.sensitivity)
}

fn suggested_for(file: Description?) -> List<List<Cause>> {
  diagnose(file else panic("There should be a file."), none).suggested.map(it => it.causes)
}

test "a wrong label is suggested beside the other slips that fit, even a pair" {
  expect suggested_for(converted(:broadband, :velocity, :displacement, :displacement)) == [
    [:motion_mislabeled(:velocity)],
    [:made_from_wrong_label(:displacement, :velocity)],
    [:missing_zero],
  ]

  found = suggested_for(converted(:accelerometer, :displacement, :acceleration, :displacement))
  expect found.has([:made_from_wrong_label(:acceleration, :displacement)])
  expect found.has([:extra_zero, :extra_zero])
}

test "nor does it take the place of a slip that only helps" {
  // Three zeros are missing, and the totals are wrong too.
  file = converted(:broadband, :acceleration, :displacement, :displacement).map(it => {
    Description { ..it, zeros: [], factor: 6.5e8, constant: 1e14 }
  })

  found = suggested_for(file)
  expect found.has([:made_from_wrong_label(:displacement, :acceleration)])
  expect found.count(it => not it[0].is_wrong_label()) == 3
}

test "a wrong label is found together with a second slip" {
  file = converted(:accelerometer, :acceleration, :velocity, :displacement)
    .map(it => Description { ..it, constant: 1.05566e13 * 1.07e5 })
  expect suggested_for(file)[0]
    is [:made_from_wrong_label(:velocity, :acceleration), :gain_twice(:constant, _)]
}

test "a wrong label isn't tried where nothing was converted, or there's no gain to have a label" {
  whole = contents_of(
    each(
      listed_geophone,
      Example.wrong_motion.contents(),
      mislabeled_accelerometer.replace("* SENS", "# SENS"),
    )
  )
  expect possible_causes(whole.channels[0]).all(it => not it.is_wrong_label())
}

// Many digitizers have an analog filter, whose poles and A0 are a stage after the sensor's.

const anti_alias = """
  <Stage number="3"><PolesZeros>
    <PzTransferFunctionType>LAPLACE (RADIANS/SECOND)</PzTransferFunctionType>
    <NormalizationFactor>63165</NormalizationFactor>
    <NormalizationFrequency>1</NormalizationFrequency>
    <Pole><Real>-63165</Real><Imaginary>0</Imaginary></Pole>
  </PolesZeros></Stage>
  """

test "a sensor's A0 in hertz is found behind a filter, and the new A0 is the sensor's own" {
  slipped =
    Example.wrong_motion.contents().replace("m/s", "m/s**2").replace("2.45957e13", "1.57812e10")
  file = channel(slipped.replace("</Response>", "{anti_alias}</Response>"))
  best = diagnose(file, none).suggested[0]
  expect slips.instructions(file, best).ends_with("Multiply it by 1559. Make A0 2.45957×10¹³.")
  expect best.fits()
}

test "a wrong A0 in the filter fails the check of A0 too" {
  sound = Example.wrong_motion.contents().replace("m/s", "m/s**2")
  file =
    channel(sound.replace("</Response>", "{anti_alias.replace(">63165<", ">6316.5<")}</Response>"))
  expect checks.check_total(file, :factor)?.mismatch().is_near(10.0, 0.001) == true
}

data Filter { is_high_pass: Bool, is_in_hertz: Bool, normalized_at: F64 }

fn Filter.corner(self) -> F64 {
  if @is_high_pass { 2.0 } else { 400.0 }
}

// A first-order filter's amplitude, as the textbooks give it.
fn Filter.height(self, hertz: F64) -> F64 {
  (if @is_high_pass { hertz } else { @corner() }) / hertz.hypot(@corner())
}

fn Filter.gain(self, hertz: F64) -> F64 { @height(hertz) / @height(@normalized_at) }

fn Filter.stage(self) -> Text {
  pole = @corner() * if @is_in_hertz { 1.0 } else { math.tau }
  """
    B053F03 Type: {if @is_in_hertz { "B" } else { "A" }}
    B053F04 Stage: 4
    B053F07 A0: {(if @is_high_pass { 1.0 } else { pole }) / @height(@normalized_at)}
    B053F08 Frequency: {@normalized_at}
    B053F09 Zeros: {if @is_high_pass { "1\nB053F10-13 0 0 0" } else { "0" }}
    B053F14 Poles: 1
    B053F15-18 0 {-pole} 0
    B058F03 Stage: 4
    B058F04 Gain: 1
    B058F05 Frequency: {@normalized_at}
    """
}

test "a sound filter changes no total's mismatch, and no correction changes the filter" {
  filter = Filter {
    is_high_pass: each(false, true),
    is_in_hertz: each(false, true),
    normalized_at: each(1.0, 5.0, 50.0),
  }

  // Its gains and its A0 are for 5 Hz.
  sensor = Example.gain_twice.contents().replace("type:  A", "type: {each("A", "B")}")
  alone = channel(sensor)
  joined = channel(sensor.replace("7.29E+10", "{7.29e10 * filter.gain(5.0)}") + filter.stage())
  var tries: List<List<Cause>> = [[]]
  for cause in possible_causes(alone) { tries.push([cause]) }
  for tried in tries {
    (plain, filtered) = (correct(alone, tried), correct(joined, tried))
    expect is_near_enough(filtered.factor, plain.factor)
    for total in [Total.factor, Total.sensitivity] {
      expect is_near_enough(
        checks.check_total(filtered, total)?.mismatch(),
        checks.check_total(plain, total)?.mismatch(),
      )
    }

    for hertz in [0.1, 5.0, 1000.0] {
      wanted = plain.transfer().amplitude(hertz) * filter.gain(hertz)
      expect is_near_enough(filtered.transfer().amplitude(hertz), wanted)
    }
  }
}

fn is_near_enough(found: F64?, wanted: F64?) -> Bool {
  found is some(a) and wanted is some(b) and (a / b).is_near(1.0, 1e-9)
}
