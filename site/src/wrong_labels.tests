// A SAC file gets its zeros at the origin from the sensitivity's label, even if that's wrong.
import math
import ./examples { Example }
import ./rules/causes { Cause, possible_causes }
import ./rules/description { Description }
import ./rules/explanations { diagnose }
import ./rules/transfer { Motion }
import ./testing/descriptions { broadband }
import ./testing/outcomes { contents_of }
import ./testing/samples { listed_geophone, mislabeled_accelerometer }

// `zeros` is how many it has for displacement, and `factor` is A0 at 1 Hz where the curve is flat.
table Sensor    | zeros: Int | flat_for: Motion | factor: F64 | poles: Str {
  broadband     | 3          | :velocity        | 5e8         | "-0.04 ± 0.04j, -500 ± 500j, -1000"
  accelerometer | 2          | :acceleration    | 9.866e7     | "-222.1 ± 222.1j, -1000"
}

// What a converter writes for `input`, from a response to `real` that it's told is for `label`.
fn converted(sensor: Sensor, real: Motion, label: Motion, input: Motion) -> Description? {
  zeros = sensor.zeros - real.order + label.order - input.order
  if zeros < 0 { return none }
  factor = sensor.factor * math.tau.powi(real.order - sensor.flat_for.order)
  whole = contents_of("""
    * INPUT UNIT : {input.unit}
    * SENSITIVITY : 1.07e5 ({label.unit})
    * A0 : {factor}
    ZEROS {zeros}
    Poles: {sensor.poles}
    CONSTANT {factor * 1.07e5}
    """)
  whole.channels[0]
}

test "whichever motion was taken for whichever other, the real sensor is among the suggestions" {
  sensor = each(Sensor.broadband, Sensor.accelerometer)
  (real, label, input) = (Motion.all[each(0..3)], Motion.all[each(0..3)], Motion.all[each(0..3)])
  file = converted(sensor, real, label, input) else return
  truth = converted(sensor, real, real, input) else panic("The right label leaves enough zeros.")
  suggested = diagnose(file, none).suggested
  expect suggested.is_empty() == (label == real)
  expect label == real or suggested.any(it => it.fits() and is_same(it.corrected, truth))
}

fn is_same(file: Description, truth: Description) -> Bool {
  file.transfer() == truth.transfer()
    and file.gain_motion == truth.gain_motion
    and (file.factor, file.sensitivity) == (truth.factor, truth.sensitivity)
}

fn suggested_for(file: Description?) -> List<List<Cause>> {
  diagnose(file else panic("There should be a file."), none).suggested.map(it => it.causes)
}

test "a wrong label is suggested beside the other slips that fit, even a pair" {
  expect suggested_for(converted(:broadband, :velocity, :displacement, :displacement)) == [
    [:motion_mislabeled(:velocity)],
    [:made_from_wrong_label(:displacement, :velocity)],
    [:missing_zero],
  ]

  found = suggested_for(converted(:accelerometer, :displacement, :acceleration, :displacement))
  expect found.has([:made_from_wrong_label(:acceleration, :displacement)])
  expect found.has([:extra_zero, :extra_zero])
}

test "nor does it take the place of a slip that only helps" {
  // Three zeros are missing, and the totals are wrong too.
  file = converted(:broadband, :acceleration, :displacement, :displacement).map(it => {
    Description { ..it, zeros: [], factor: 6.5e8, constant: 1e14 }
  })

  found = suggested_for(file)
  expect found.has([:made_from_wrong_label(:displacement, :acceleration)])
  expect found.count(it => not it[0].is_wrong_label()) == 3
}

test "a wrong label is found together with a second slip" {
  file = converted(:accelerometer, :acceleration, :velocity, :displacement)
    .map(it => Description { ..it, constant: 1.05566e13 * 1.07e5 })
  expect suggested_for(file)[0]
    is [:made_from_wrong_label(:velocity, :acceleration), :gain_twice(:constant, _)]
}

test "it isn't tried where nothing was converted, or there's no gain to have a label" {
  whole = contents_of(
    each(
      listed_geophone,
      Example.wrong_motion.contents(),
      mislabeled_accelerometer.replace("* SENS", "# SENS"),
    )
  )
  expect possible_causes(whole.channels[0]).all(it => not it.is_wrong_label())
}
