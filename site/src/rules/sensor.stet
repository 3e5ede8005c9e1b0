// What kind of sensor a curve belongs to, and so which motion it describes, whatever its label
// says.
import math
import ./transfer { Motion, Transfer }

// `motion` is the one for which such a sensor's passband is flat.
pub table Kind  | motion: Motion | phrase: Str {
  seismometer   | :velocity      | "a seismometer"
  accelerometer | :acceleration  | "an accelerometer"
}

// `frequency` is in the passband, where the amplitude goes as frequency to the power of `slope`.
pub data Sensor { kind: Kind, frequency: F64, slope: Int }

const trial_frequencies = [1.0, 2.0, 5.0, 10.0, 20.0, 30.0]
const slope_tolerance = 0.2

// Above its natural frequency, a seismometer's curve has bent down by two steps, or three if it has
// a high-pass filter. An accelerometer's doesn't bend until its passband ends. Only the bends are
// looked at, since zeros at the origin are what may be wrong.
pub fn identify(transfer: Transfer) -> Sensor? {
  for frequency in trial_frequencies {
    if steady_turn(transfer, frequency) is some(turn) and turn is -2 | -3 {
      return Sensor { kind: :seismometer, frequency, slope: origin_order(transfer) + turn }
    }
  }

  if steady_turn(transfer, 1.0) == 0 and steady_turn(transfer, 5.0) == 0 {
    return Sensor { kind: :accelerometer, frequency: 1.0, slope: origin_order(transfer) }
  }

  none
}

// How many more zeros the curve needs at the origin, if it's to describe this motion.
pub fn Sensor.zeros_lacking(self, motion: Motion) -> Int {
  @kind.motion.order - motion.order - @slope
}

pub fn Sensor.described_motion(self) -> Motion? {
  Motion.all.first_where(motion => @zeros_lacking(motion) == 0)
}

// Whether this frequency is in the passband, which ends where the curve is 3 dB off its line.
pub fn Sensor.passes(self, transfer: Transfer, hertz: F64) -> Bool {
  line = transfer.level(@frequency) + F64(@slope) * (hertz / @frequency).log10()
  transfer.level(hertz).is_near(line, 3.0 / 20.0)
}

// Whether the passband is upside down, allowing for the 90° that each step of its slope brings.
pub fn is_inverted(transfer: Transfer) -> Bool {
  found = identify(transfer) else return false
  (transfer.phase(found.frequency) - 90.0 * F64(found.slope)).to_radians().cos() < -0.5
}

// A seismometer's natural period in seconds, which its lowest pair of poles sets.
pub fn natural_period(transfer: Transfer) -> F64? {
  found = try identify(transfer)
  lowest = try transfer.poles.filter(pole => pole.im != 0.0).map(pole => pole.length()).min()
  if found.kind != :seismometer or lowest > math.tau * found.frequency { return none }
  math.tau / lowest
}

const usual_periods = [
  360.0, 240.0, 120.0, 100.0, 60.0, 40.0, 30.0, 20.0, 10.0, 5.0, 2.0, 1.0, 0.5, 0.222, 0.1,
]

// Whether seismometers are commonly built with about this curve's natural period.
pub fn has_usual_period(transfer: Transfer) -> Bool {
  natural_period(transfer) is some(period) and is_usual_period(period)
}

pub fn is_usual_period(period: F64) -> Bool {
  usual_periods.any(usual => period.is_near(usual, usual * 0.1))
}

// The slope of the curve below its first bend.
pub fn origin_order(transfer: Transfer) -> Int {
  transfer.zeros.count(zero => zero.is_origin()) - transfer.poles.count(pole => pole.is_origin())
}

// The slope on logarithmic axes, in decades of amplitude for each decade of frequency.
fn slope_at(transfer: Transfer, hertz: F64) -> F64 {
  step = 1.01
  (transfer.level(hertz * step) - transfer.level(hertz / step)) / (2.0 * step.log10())
}

// How far the curve has turned by this frequency, or none if it's still in a bend there.
fn steady_turn(transfer: Transfer, hertz: F64) -> Int? {
  slope = slope_at(transfer, hertz).round()
  is_straight =
    [hertz, hertz * 1.4].all(at => slope_at(transfer, at).is_near(slope, slope_tolerance))
  if not is_straight { return none }
  (try slope.to_int()) - origin_order(transfer)
}
