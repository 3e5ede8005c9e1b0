// Reasons not to trust a file whose numbers agree. None is a failed check, so none gets a
// suggestion or changes a number.
import ./checks { Measurement, Total, check_total }
import ./comparison { Baseline }
import ./description { Description, RootUnit }
import ./sensor

pub type Doubt = unusual_period(PeriodDoubt) | guessed_frequency(FrequencyDoubt)

// The period in seconds as it's written, and as it would be with the poles in the other unit.
pub data PeriodDoubt { written: F64, other: F64, other_unit: RootUnit }

// `holder` is the total that gives A0, and `mismatch` is how far off that would be at 1 Hz.
pub data FrequencyDoubt { guess: F64, holder: Total, mismatch: F64 }

// The period comes first.
pub fn find_doubts(file: Description) -> List<Doubt> {
  var found = List<Doubt>()
  if period_doubt(file) is some(doubt) { found.push(:unusual_period(doubt)) }
  if frequency_doubt(file) is some(doubt) { found.push(:guessed_frequency(doubt)) }
  found
}

// A sheet that's all in one unit, and labeled for the other, shows it only by its period.
pub fn period_doubt(file: Description) -> PeriodDoubt? {
  written = try sensor.natural_period(file.sensor_shape())

  // A period that was typed as such is the same whichever unit the listed poles are in.
  if file.calibration is some(typed) and (written * typed.hertz).is_near(1.0, 1e-9) { return none }
  other_unit: RootUnit = if file.unit == :hertz { :radians_per_second } else { :hertz }
  other = written * file.unit.radians / other_unit.radians
  if sensor.is_usual_period(written) or not sensor.is_usual_period(other) { return none }
  PeriodDoubt { written, other, other_unit }
}

// The guess is chosen to suit A0, so it can suit a wrong one.
pub fn frequency_doubt(file: Description) -> FrequencyDoubt? {
  if file.frequency is not none { return none }
  holder = checks.factor_holder(file)
  at_guess = try check_total(file, holder)
  at_one_hertz = try check_total(Description { ..file, frequency: 1.0 }, holder)
  if not at_guess.agrees() or at_one_hertz.agrees() { return none }
  FrequencyDoubt { guess: file.reference_frequency(), holder, mismatch: at_one_hertz.mismatch() }
}

// Its A0, or else its CONSTANT, would pass if the file said "Frequency: 1 Hz".
pub spec fn is_right_at_one_hertz(file: Description) -> Bool {
  holder: Total = if file.factor is none { :constant } else { :factor }
  if check_total(Description { ..file, frequency: 1.0 }, holder) is some(check) { check.agrees() }
}

pub proof fn an_undoubted_factor_is_right_at_one_hertz(
  file: Description,
  seen: Measurement?,
  baseline: Baseline?,
) {
  claim if file.frequency is none
      and frequency_doubt(file) is none
      and (every check in checks.run_checks(file, seen, baseline: baseline) { check.agrees() }) {
    is_right_at_one_hertz(file)
  }
}
