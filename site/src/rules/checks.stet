// Compares the numbers that a file states with those that can be worked out from the rest of it.
import math
import ./comparison { Baseline, reference_tolerance }
import ./description { Description }
import ./notation { Notation }
import ./sensor

// The numbers that follow from others. Each may depend on those before it.
pub table Total | phrase: Str {
  factor        | "A0"
  sensitivity   | "the sensitivity"
  constant      | "CONSTANT"
}

pub type Subject = total(Total) | motion | amplitude | reference

pub data Check { subject: Subject, stated: F64, expected: F64 }

// The station's real output for each m/s at one frequency, as its recordings show it.
pub data Measurement { frequency: F64, amplitude: F64 }

// Two sensors never record quite the same, so a comparison of their amplitudes gets more room.
pub const amplitude_tolerance = 1.2

// Recordings are divided by the file's response. So if they come out `ratio` times too large, the
// real response is that many times the file's.
pub fn measure(file: Description, ratio: F64, frequency: F64) -> Measurement {
  Measurement { frequency, amplitude: ratio * velocity_amplitude(file, frequency) }
}

fn velocity_amplitude(file: Description, frequency: F64) -> F64 {
  file.transfer().converted(:velocity).amplitude(frequency)
}

// Returns each check that there's enough information for.
pub fn run_checks(
  file: Description,
  measurement: Measurement?,
  baseline: Baseline? = none,
) -> List<Check> {
  // No number that can be checked is passed over.
  claim if file.factor is some(factor) { has_check(result, :factor, factor) }
  claim if file.sensitivity is some(sensitivity) and not file.gains.is_empty() {
    has_check(result, :sensitivity, sensitivity)
  }

  claim if file.constant is some(constant)
      and (file.sensitivity is not none or not file.gains.is_empty()) {
    has_check(result, :constant, constant)
  }

  claim every total: Total {
    if check_total(file, total) is some(made) {
      any check in result { identical(check, made) }
    }
  }

  claim (measurement is not none) == any check in result { check.subject == :amplitude }
  claim (baseline is not none) == any check in result { check.subject == :reference }
  claim if baseline is some(trusted) {
    every check in result {
      check.subject != :reference or check.mismatch() == trusted.compare(file).mismatch
    }
  }

  claim (any check in result { check.subject == :motion })
    == (sensor.identify(file.shape()) is some(found)
      and (not file.has_added_zeros or found.zeros_lacking(file.gain_motion) == 0))

  var checks = Total.all.filter_map(total => check_total(file, total))
  if file.identify() is some(found) {
    // A wrong motion tilts the whole curve. Its size is taken at 1 Hz, where a zero is worth 2π.
    expected = math.tau.powi(found.zeros_lacking(file.gain_motion))
    checks.push(Check { subject: :motion, stated: 1.0, expected })
  }

  if measurement is some(seen) {
    stated = velocity_amplitude(file, seen.frequency)
    checks.push(Check { subject: :amplitude, stated, expected: seen.amplitude })
  }

  if baseline is some(trusted) { checks.push(reference_check(trusted.compare(file).mismatch)) }
  checks
}

fn reference_check(mismatch: F64) -> Check {
  require mismatch >= 1.0
  claim result.subject == :reference and result.mismatch() == mismatch

  Check { subject: :reference, stated: mismatch, expected: 1.0 }
}

spec fn has_check(checks: [Check], total: Total, stated: F64) -> Bool {
  any check in checks {
    check.subject == :total(total) and identical(check.stated, stated)
  }
}

// A correction can bend a curve until it's no longer a usual sensor's, and then its kind of motion
// can't be judged. That mends nothing, so the check that was lost still counts.
pub fn with_lost_checks(after: [Check], before: [Check], zeros_added: Int) -> List<Check> {
  claim result.size == after.size + before.count(was => not was.is_among(after))
  claim identical(result[..after.size], after)
  claim every was in before {
    was.is_among(after) or any now in result {
      now.subject == was.subject and now.mismatch() >= was.mismatch()
    }
  }

  after + before.filter(was => not was.is_among(after)).map(was => was.carried_over(zeros_added))
}

pub fn Check.is_among(self, checks: [Check]) -> Bool {
  claim result == any other in checks { other.subject == @subject }

  checks.any(other => other.subject == @subject)
}

// With no curve to judge by, added zeros get the blame for a worse tilt, but no credit for a
// better.
fn Check.carried_over(self, zeros_added: Int) -> Check {
  claim result.subject == @subject and result.mismatch() >= @mismatch()

  tilted = Check { ..self, expected: @expected / math.tau.powi(zeros_added) }
  if @subject == :motion and tilted.mismatch() > @mismatch() { tilted } else { self }
}

pub fn check_total(file: Description, total: Total) -> Check? {
  stated = try stated_total(file, total)
  expected = match total {
    :factor => file.expected_factor()
    :sensitivity => try file.expected_sensitivity()
    :constant => try file.expected_constant()
  }

  Check { subject: :total(total), stated, expected }
}

// A file with no A0 of its own has it inside CONSTANT.
pub fn factor_holder(file: Description) -> Total {
  if file.factor is none { :constant } else { :factor }
}

pub fn stated_total(file: Description, total: Total) -> F64? {
  match total {
    :factor => file.factor
    :sensitivity => file.sensitivity
    :constant => file.constant
  }
}

pub fn notation_of(file: Description, total: Total) -> Notation {
  match total {
    :factor => Notation {}
    :sensitivity => file.sensitivity_notation
    :constant => Notation { length: file.input_length else :meter }
  }
}

// How many times larger one number is than the other, so 1 is a perfect match. Numbers that can't
// be compared, such as two zeros, are infinitely far apart.
pub fn Check.mismatch(self) -> F64 {
  claim result >= 1.0

  // It's never played down, whichever number is the larger.
  claim if @stated.abs() > @expected.abs() { result >= @stated.abs() / @expected.abs() }
  claim if @expected.abs() > @stated.abs() { result >= @expected.abs() / @stated.abs() }

  ratio = max(@stated.abs(), @expected.abs()) / min(@stated.abs(), @expected.abs())
  if ratio >= 1.0 { ratio } else { F64.infinity() }
}

pub fn Check.agrees(self) -> Bool {
  claim result
    == (@mismatch() <= 1.02
      or (@subject == :amplitude and @mismatch() <= 1.2)
      or (@subject == :reference and @mismatch() <= 1.050000000001))

  @mismatch() <= match @subject {
    :amplitude => amplitude_tolerance
    :reference => reference_tolerance
    else => description.tolerance
  }
}

// A wrong sign turns recordings upside down, and leaves their amplitudes alone.
pub fn wrong_signs(file: Description) -> List<Total> {
  Total.all.filter(total => {
    check = check_total(file, total) else return false

    // The sign that A0 needs comes from the passband, so it isn't known for an unusual curve.
    needs_passband = total == :factor or (total == :constant and file.factor is none)
    check.stated * check.expected < 0.0
      and not (needs_passband and sensor.identify(file.shape()) is none)
  })
}

pub fn worst_mismatch(checks: [Check]) -> F64 {
  claim every check in checks { check.mismatch() <= result }
  claim result == 1.0 or any check in checks { check.mismatch() == result }

  var worst = 1.0
  for check in checks {
    if check.mismatch() > worst { worst = check.mismatch() }
  }

  worst
}
