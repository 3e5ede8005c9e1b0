// The slips that people make in writing a response down, and how to undo each one. Those in the
// poles, the zeros and A0 are looked for in the sensor's stage, which is the one that gets
// replaced.
import math
import ./checks { Total }
import ./comparison { Baseline }
import ./complex { origin }
import ./description { Description, Gain, Root, RootUnit }
import ./notation { Length }
import ./transfer { Motion }

pub type Cause =
  // The poles, the zeros and A0 are all in this unit, and only the label is wrong.
  | unit_mislabeled(RootUnit)
  // The poles and zeros are 2π times too small or too large for their label.
  | roots_too_small
  | roots_too_large
  // A0 has had the conversion to this unit once more than the poles and zeros have.
  | factor_converted_to(RootUnit)
  // A0 was worked out with the frequency taken for radians per second.
  | frequency_in_radians
  | missing_zero
  | extra_zero
  | motion_mislabeled(Motion)
  // A SAC file was made from a gain with the wrong label, which set its zeros at the origin too.
  | made_from_wrong_label(label: Motion, real: Motion)
  | gain_twice(Total, Gain)
  | gain_left_out(Total, Gain)
  | stage_repeated(Gain)
  // The file lists its stages, and lacks one that the reference has.
  | stage_left_out(Gain)

pub fn Cause.is_wrong_label(self) -> Bool { self is :made_from_wrong_label(_, _) }

// Every slip that this file could have in it. Of two that look alike, the commoner comes first.
pub fn possible_causes(file: Description, baseline: Baseline? = none) -> List<Cause> {
  trusted = baseline.map(it => stage_gains(it.response)
      .map(gain => Gain { ..gain, is_from_reference: true }))
    else []
  unit_causes(file)
    + zero_causes(file)
    + label_causes(file)
    + gain_causes(file, trusted)
    + missing_stages(file, trusted)
}

fn unit_causes(file: Description) -> List<Cause> {
  var causes = List<Cause>()
  has_factor = file.factor is not none or file.constant is not none

  // The poles of a natural frequency and damping can't be in the wrong unit.
  has_listed_roots =
    file.calibration?.listed.is_empty() != true or file.zeros.any(zero => not zero.at.is_origin())

  // With as many zeros as poles, A0 is the same in either unit.
  if has_factor and file.excess_poles() != 0 {
    for unit in RootUnit.all {
      causes.push(:factor_converted_to(unit))
      if unit != file.unit and has_listed_roots { causes.push(:unit_mislabeled(unit)) }
    }
  }

  if has_listed_roots { causes.extend([:roots_too_small, :roots_too_large]) }
  if has_factor { causes.push(:frequency_in_radians) }
  causes
}

fn zero_causes(file: Description) -> List<Cause> {
  var causes = List<Cause>()
  if not file.has_added_zeros {
    causes.push(:missing_zero)

    // Without its only zero, a geophone's sheet would be given two.
    is_needed = file.is_geophone() and file.zeros.size == 1
    if file.zeros.any(could_be_extra) and not is_needed { causes.push(:extra_zero) }
  }

  for motion in Motion.all {
    if motion != file.gain_motion { causes.push(:motion_mislabeled(motion)) }
  }

  causes
}

fn could_be_extra(zero: Root) -> Bool { zero.at.is_origin() and not zero.is_later }

fn label_causes(file: Description) -> List<Cause> {
  // A sheet whose input isn't its gain's has been converted, just as a SAC file has.
  was_converted = file.format == :sac or file.motion != file.gain_motion
  has_gain = file.total_gain() is not none or file.sensor_gain is not none
  if not was_converted or not has_gain { return [] }
  Motion.all
    .filter(real => can_relabel(file, file.gain_motion, real))
    .map(real => :made_from_wrong_label(file.gain_motion, real))
}

fn can_relabel(file: Description, label: Motion, real: Motion) -> Bool {
  label == file.gain_motion
    and real != label
    and file.zeros.count(could_be_extra) >= label.order - real.order
}

fn gain_causes(file: Description, trusted: [Gain]) -> List<Cause> {
  var causes = List<Cause>()

  // A later total has been through more arithmetic, so it's the likelier to be wrong.
  for total in Total.all.reversed() {
    if checks.stated_total(file, total) is none { continue }
    own = suspect_gains(file, total)
    for gain in own + unlike(trusted, own) {
      causes.push(:gain_twice(total, gain))
      if total != :factor { causes.push(:gain_left_out(total, gain)) }
    }
  }

  for i, gain in file.gains {
    is_second = file.gains[..i].count(earlier => repeats(gain, earlier)) == 1
    if is_second and not is_unity(gain) { causes.push(:stage_repeated(gain)) }
  }

  causes
}

// A sensor's number that's copied into a later stage is no longer per g or per nm there.
fn repeats(gain: Gain, earlier: Gain) -> Bool {
  gain.value == earlier.value
    or (earlier.value * earlier.notation.length.size / gain.value).is_near(1.0, 1e-12)
}

// The gains that might have gone into a total the wrong number of times, with no value repeated.
fn suspect_gains(file: Description, total: Total) -> List<Gain> {
  // A gain that's worked out from the sensitivity can't be what's wrong with it.
  var gains = stage_gains(
    if total == :sensitivity { Description { ..file, sensitivity: none } } else { file }
  )
  if total != :sensitivity and file.total_gain() is some(value) {
    gains.push(Gain { label: "sensitivity", value })
  }

  if total != :factor and file.factor is some(value) {
    gains.push(Gain { label: "normalization factor", value })
  }

  var distinct = List<Gain>()
  for gain in gains {
    if not is_unity(gain) and distinct.all(other => other.value != gain.value) {
      distinct.push(gain)
    }
  }

  distinct
}

// A SAC header gives just the sensor's, and the rest of its sensitivity is the digitizer's.
fn stage_gains(file: Description) -> List<Gain> {
  var gains = copy file.gains
  if gains.is_empty() and file.sensor_gain is some(value) {
    gains.push(Gain { label: "sensor gain", value })
    if file.sensitivity is some(whole) {
      gains.push(Gain { label: "digitizer gain", value: whole / value })
    }
  }

  gains
}

// The reference's gains that aren't being tried already.
fn unlike(trusted: [Gain], own: [Gain]) -> List<Gain> {
  var others = List<Gain>()
  for gain in trusted {
    if not is_unity(gain) and copies(gain, own) + copies(gain, others) == 0 { others.push(gain) }
  }

  others
}

// A file with as many stages as the reference has other gains, and hasn't left one out.
fn missing_stages(file: Description, trusted: [Gain]) -> List<Cause> {
  is_short =
    file.gains.count(gain => not is_unity(gain)) < trusted.count(gain => not is_unity(gain))
  if file.gains.is_empty() or not is_short { return [] }
  unlike(trusted, [])
    .filter(gain => copies(gain, file.gains) < copies(gain, trusted))
    .map(gain => :stage_left_out(gain))
}

// Two files may round one gain differently.
fn copies(gain: Gain, gains: [Gain]) -> Int {
  gains.count(other => (other.value / gain.value).is_near(1.0, 0.001))
}

fn is_unity(gain: Gain) -> Bool { gain.value.abs().is_near(1.0, description.tolerance - 1.0) }

// Returns the file as it would be without these slips.
pub fn correct(file: Description, causes: [Cause]) -> Description {
  // No slip changes a natural frequency or a damping that was typed, or parts the poles from them.
  claim keeps_calibration(result, file)

  var corrected = file
  for cause in causes {
    corrected = carry_forward(corrected, undo(copy corrected, cause))
  }

  corrected
}

spec fn keeps_calibration(after: Description, before: Description) -> Bool {
  if before.calibration is some(typed) and before.follows_calibration() {
    after.calibration is some(kept)
      and identical(kept.hertz, typed.hertz)
      and identical(kept.damping, typed.damping)
      and after.follows_calibration()
  }
}

fn undo(take file: Description, cause: Cause) -> Description {
  claim keeps_calibration(result, file)

  factor_holder = checks.factor_holder(file)
  match cause {
    :unit_mislabeled(unit) => relabel_roots(edit file, unit)
    :roots_too_small => scale_sensor_roots(edit file, math.tau)
    :roots_too_large => scale_sensor_roots(edit file, 1.0 / math.tau)
    :factor_converted_to(unit) => {
      power = if unit == :hertz { file.excess_poles() } else { -file.excess_poles() }
      scale_total(edit file, factor_holder, math.tau.powi(power))
    }
    :frequency_in_radians => {
      (shape, hertz) = (file.sensor_shape(), file.reference_frequency())
      scale_total(
        edit file,
        factor_holder,
        shape.amplitude(hertz / math.tau) / shape.amplitude(hertz),
      )
    }
    :missing_zero => file.zeros.push(Root { at: origin })
    :extra_zero => remove_zero(edit file)
    :motion_mislabeled(motion) => {
      if file.motion == file.gain_motion { relabel_input(edit file, motion) }
      relabel_gains(edit file, motion)
    }
    :made_from_wrong_label(label, real) => {
      // The other slip of a pair may have changed the label, or taken the zeros.
      if not can_relabel(file, label, real) { return file }
      for _ in label.order..real.order { file.zeros.push(Root { at: origin }) }
      for _ in real.order..label.order { remove_zero(edit file) }
      relabel_gains(edit file, real)
    }
    :gain_twice(total, gain) => scale_total(edit file, total, 1.0 / gain.value)
    :gain_left_out(total, gain) => scale_total(edit file, total, gain.value)
    :stage_repeated(gain) => {
      if file.gains.find(gain) is some(i) { _ = file.gains.remove(i) }
    }
    :stage_left_out(gain) => file.gains.push(gain)
  }

  // The natural frequency stays as it was typed, and other listed poles may now give way to it.
  if file.calibration is some(typed) { file.poles = typed.poles(file.unit) }
  file.complete_geophone()
  file
}

// A total that agreed with its parts was worked out from them, slip and all, so it follows them.
fn carry_forward(before: Description, take after: Description) -> Description {
  claim identical(result.calibration, after.calibration)
    and identical(result.poles, after.poles)
    and result.unit == after.unit

  for total in Total.all {
    was = checks.check_total(before, total) else continue
    now = checks.check_total(after, total) else continue
    if was.agrees() and now.stated == was.stated and not now.agrees() {
      scale_total(edit after, total, now.expected / was.expected)
    }
  }

  after
}

// A new label keeps the numbers as they're written. Only acceleration can be in g, so a number that
// was per g is then per meter.
fn relabel_gains(edit file: Description, motion: Motion) {
  if file.gain_motion == :acceleration {
    for edit gain in file.gains { gain.value *= gain.notation.leave_gravity() }
    ratio = file.sensitivity_notation.leave_gravity()
    scale_total(edit file, :sensitivity, ratio)
  }

  file.gain_motion = motion
}

fn relabel_input(edit file: Description, motion: Motion) {
  if file.input_length == Length.gravity {
    scale_total(edit file, :constant, Length.gravity.size)
    file.input_length = Length.meter
  }

  file.motion = motion
}

fn remove_zero(edit file: Description) {
  if file.zeros.find_last_where(could_be_extra) is some(i) { _ = file.zeros.remove(i) }
}

// The sensor's numbers stay as they're written, and only their label changes. But a later stage has
// a label of its own, and was converted to the sensor's unit as it was read. So its numbers are
// converted again, which keeps its bends at the same frequencies.
fn relabel_roots(edit file: Description, unit: RootUnit) {
  scale_roots(edit file, file.unit.radians / unit.radians, root => root.is_later)
  file.unit = unit
}

fn scale_sensor_roots(edit file: Description, by: F64) {
  claim if old file.calibration is some(typed) {
    file.calibration is some(kept)
      and identical(kept.hertz, typed.hertz)
      and identical(kept.damping, typed.damping)
  }

  scale_roots(edit file, by, root => not root.is_later)
  if edit file.calibration is some(typed) {
    for edit pole in typed.listed { pole.at = pole.at.scaled(by) }
  }
}

fn scale_roots(edit file: Description, by: F64, is_chosen: fn(Root) -> Bool) {
  for edit zero in file.zeros {
    if is_chosen(zero) { zero.at = zero.at.scaled(by) }
  }

  for edit pole in file.poles {
    if is_chosen(pole) { pole.at = pole.at.scaled(by) }
  }
}

fn scale_total(edit file: Description, total: Total, by: F64) {
  scaled = checks.stated_total(file, total).map(value => value * by)
  match total {
    :factor => file.factor = scaled
    :sensitivity => file.sensitivity = scaled
    :constant => file.constant = scaled
  }
}
