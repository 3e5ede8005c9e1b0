// Reasons not to trust a file whose numbers agree. None is a failed check, so none gets a
// suggestion or changes a number.
import ./description { Description, RootUnit }
import ./sensor

pub type Doubt = unusual_period(PeriodDoubt)

// The period in seconds as it's written, and as it would be with the poles in the other unit.
pub data PeriodDoubt { written: F64, other: F64, other_unit: RootUnit }

pub fn find_doubts(file: Description) -> List<Doubt> {
  var found = List<Doubt>()
  if period_doubt(file) is some(doubt) { found.push(:unusual_period(doubt)) }
  found
}

// A sheet that's all in one unit, and labeled for the other, shows it only by its period.
pub fn period_doubt(file: Description) -> PeriodDoubt? {
  written = try sensor.natural_period(file.sensor_shape())
  other_unit: RootUnit = if file.unit == :hertz { :radians_per_second } else { :hertz }
  other = written * file.unit.radians / other_unit.radians
  if sensor.is_usual_period(written) or not sensor.is_usual_period(other) { return none }
  PeriodDoubt { written, other, other_unit }
}
