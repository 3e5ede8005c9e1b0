// What a file says about one channel, right or wrong, and what follows from that.
import math
import ./calibration { Calibration }
import ./complex { Complex, origin }
import ./flags { Flag, find_flags, lacks_conjugate }
import ./notation { Length, Notation }
import ./sensor { Sensor }
import ./transfer { Motion, Transfer }

// `radians` is how many radians per second one of these is.
pub table RootUnit   | radians: F64 | symbol: Str {
  radians_per_second | 1.0          | "rad/s"
  hertz              | math.tau     | "Hz"
}

// A pole or a zero, and the line of the file that gives it, if any does. `is_later` is for one in
// a stage after the sensor's, such as a digitizer's analog filter.
pub data Root { at: Complex, line: Int? = none, is_later: Bool = false }

pub spec fn Root.is_in(self, roots: [Root]) -> Bool {
  any other in roots { identical(other, self) }
}

// The same, though it may have been brought to another unit.
pub spec fn Root.is_among(self, roots: [Root]) -> Bool {
  any other in roots { other.line == @line and is_converted(other.at, @at) }
}

pub spec fn is_converted(after: Complex, before: Complex) -> Bool {
  any from: RootUnit {
    any to: RootUnit { identical(after, before.scaled(from.radians / to.radians)) }
  }
}

// `is_from_reference` is for one that's suspected in a file because the reference has it.
pub data Gain {
  label: Text,
  value: F64,
  notation: Notation = Notation {},
  is_from_reference: Bool = false,
}

pub type Format = sheet | sac | resp | station_xml

pub data Description {
  name: Text = "",
  format: Format = :sheet,
  zeros: List<Root> = [],
  poles: List<Root> = [],
  unit: RootUnit = :radians_per_second,
  // A sheet's natural frequency and damping, from which `poles` was worked out.
  calibration: Calibration? = none,
  // Its zeros, or its normalization frequency, are what a geophone's sheet is given if it has none.
  has_added_zeros: Bool = false,
  has_added_frequency: Bool = false,
  // A SAC file's poles and zeros are for displacement, though its A0 and sensitivity aren't.
  motion: Motion = :velocity,
  gain_motion: Motion = :velocity,
  // One gain is labeled for another kind of motion than `gain_motion`.
  has_mixed_labels: Bool = false,
  output: Text = "counts",
  // The sensor's normalization factor, A0, and the frequency at which it brings the curve to 1.
  factor: F64? = none,
  frequency: F64? = none,
  // The product of the later stages' A0s, brought to that frequency and to radians per second.
  later_factor: F64 = 1.0,
  // The gain of each stage, and the frequency at which the sensor's was measured.
  gains: List<Gain> = [],
  gain_frequency: F64? = none,
  // The sensor's gain when it isn't among `gains`: a SAC header's that has joined no chain, or all
  // that's kept of a chain that lacks a stage. Only the search for explanations uses it.
  sensor_gain: F64? = none,
  sensitivity: F64? = none,
  sensitivity_frequency: F64? = none,
  sensitivity_notation: Notation = Notation {},
  constant: F64? = none,
  // The length in a SAC file's or a sheet's input unit, if it names one. CONSTANT is per that.
  input_length: Length? = none,
  // The numbers of the stages that change the unit and have no gain, though others have theirs.
  gainless_stages: List<Int> = [],
  // Lines that weren't understood, and could hold a pole.
  unread_lines: List<Int> = [],
  // What was assumed or left out in reading the file.
  notes: List<Text> = [],
}

// The poles that the text lists, of which some may have given way to a calibration's.
pub spec fn Description.listed_poles(self) -> [Root] {
  if @calibration is some(typed) { typed.listed } else { @poles }
}

// If it has a calibration, its poles are just those that this gives.
pub spec fn Description.follows_calibration(self) -> Bool {
  if @calibration is some(typed) { identical(@poles, typed.poles(@unit)) }
}

// Whether it's a velocity sheet whose only poles are those of its natural frequency and damping.
pub fn Description.is_geophone(self) -> Bool {
  @motion == :velocity and @calibration is some(typed) and typed.listed.is_empty()
}

// This many times above its natural frequency, a geophone's curve is flat.
const flat_ratio = 100.0

// Gives a geophone the zeros and the frequency that its sheet lacks, and takes them back from a
// sheet that's no longer a geophone's.
pub fn Description.complete_geophone(edit self) {
  typed = @calibration else return
  if @has_added_zeros { @zeros = [] }
  if @has_added_frequency { @frequency = none }
  @has_added_zeros = @is_geophone() and @zeros.is_empty()
  @has_added_frequency = @is_geophone() and @frequency is none
  if @has_added_zeros { @zeros = List.filled(2, Root { at: origin }) }
  if @has_added_frequency { @frequency = flat_ratio * typed.hertz }
}

pub proof fn a_bad_listed_pole_is_flagged(file: Description, pole: Root) {
  spec points = file.listed_poles().map(other => other.at)
  claim if file.follows_calibration()
      and pole.is_in(file.listed_poles())
      and file.flags() returns found {
    (if pole.at.re > 0.0 {
      any i, kept in file.poles { identical(kept, pole) and found.has(:unstable_pole(i)) }
    })
      and (if lacks_conjugate(pole.at, points) {
        any i, kept in file.poles { identical(kept, pole) and found.has(:unpaired_pole(i)) }
      })
  }
}

pub fn Description.flags(self) -> List<Flag> {
  claim every i, pole in @poles { result.has(:unstable_pole(i)) == (pole.at.re > 0.0) }
  claim every i, pole in @poles {
    result.has(:unpaired_pole(i)) == lacks_conjugate(pole.at, @poles.map(other => other.at))
  }

  claim every i, pole in @poles {
    pole.at.im == 0.0
      or result.has(:unpaired_pole(i))
      or any other in @poles { other.at.re == pole.at.re and other.at.im == -pole.at.im }
  }

  find_flags(@zeros.map(zero => zero.at), @poles.map(pole => pole.at))
}

pub fn Description.flagged_root(self, flag: Flag) -> Root {
  match flag {
    :unstable_pole(i) | :unpaired_pole(i) | :undamped_pole(i) => @poles[i]
    :unpaired_zero(i) => @zeros[i]
  }
}

// The curve of the poles and zeros alone, for the motion that A0 and the gains are quoted for.
pub fn Description.shape(self) -> Transfer { @curve(1.0).converted(@gain_motion) }

// The same, without the later stages' bends.
pub fn Description.sensor_shape(self) -> Transfer {
  zeros = @zeros.filter(zero => not zero.is_later)
  Description { ..self, zeros, poles: @poles.filter(pole => not pole.is_later) }.shape()
}

// A fast geophone bends where an accelerometer does, and a lightly damped one's peak can pass for a
// filter. Zeros that the page added are right, so a guess that would blame them is a wrong guess.
pub fn Description.identify(self) -> Sensor? {
  found = try sensor.identify(@shape())
  if @has_added_zeros and found.zeros_lacking(@gain_motion) != 0 { none } else { found }
}

// Whether one of this file's curves is upside down in its passband.
pub fn Description.is_inverted(self, curve: Transfer) -> Bool {
  if @has_added_zeros { curve.scale < 0.0 } else { sensor.is_inverted(curve) }
}

// The response that a program would get by believing the file.
pub fn Description.transfer(self) -> Transfer {
  claim result.motion == @motion
    and result.zeros.size == @zeros.size
    and result.poles.size == @poles.size

  // Going from hertz to radians moves no zero onto the origin, or off it.
  claim every i, zero in @zeros {
    result.zeros[i].is_origin() == (zero.at.re == 0.0 and zero.at.im == 0.0)
  }

  @curve(@constant else @expected_constant() else @factor_in_use())
}

fn Description.curve(self, constant: F64) -> Transfer {
  Transfer {
    zeros: @zeros.map(zero => zero.at.scaled(@unit.radians)),
    poles: @poles.map(pole => pole.at.scaled(@unit.radians)),
    scale: constant * @unit.radians.powi(@excess_poles()) * @later_factor,
    motion: @motion,
  }
}

// Changing the unit of the poles and zeros changes A0 by this many factors of 2π. The zeros that
// were added to make a SAC file's displacement don't count, since A0 was worked out without them.
pub fn Description.excess_poles(self) -> Int {
  own = @poles.count(pole => not pole.is_later) - @zeros.count(zero => not zero.is_later)
  own + @gain_motion.order - @motion.order
}

// The slope of the displacement curve past its last bend. A correction that changes this has tilted
// the whole curve by as much, since none adds or drops a bend.
pub fn Description.tilt(self) -> Int { @zeros.size - @poles.size + @motion.order }

// Whether the file gives the height of its curve, and not just the shape.
pub fn Description.is_scaled(self) -> Bool { @constant is not none or @total_gain() is not none }

// It's negative if the poles and zeros alone would turn the passband upside down.
pub fn Description.expected_factor(self) -> F64 {
  shape = @shape()
  sign = if @is_inverted(shape) { -1.0 } else { 1.0 }
  sign / shape.amplitude(@reference_frequency())
}

pub fn Description.expected_sensitivity(self) -> F64? {
  if @gains.is_empty() { return none }
  var product = 1.0
  for gain in @gains { product *= gain.value }
  product * @rise(@gain_frequency, @sensitivity_frequency)
}

pub fn Description.expected_constant(self) -> F64? {
  (try @total_gain()) * @factor_in_use() * @rise(@sensitivity_frequency, none)
}

pub fn Description.total_gain(self) -> F64? {
  if @sensitivity is none { @expected_sensitivity() } else { @sensitivity }
}

pub fn Description.factor_in_use(self) -> F64 { @factor else @expected_factor() }

// How much higher the curve is at one frequency than another. None is the reference frequency.
fn Description.rise(self, from: F64?, to: F64?) -> F64 {
  if from == to { return 1.0 }
  (shape, reference) = (@shape(), @reference_frequency())
  10.0.pow(shape.level(to else reference) - shape.level(from else reference))
}

const usual_frequencies = [1.0, 0.02, 0.05, 0.1, 0.2, 0.4, 0.5, 5.0, 10.0, 2.0, 15.0, 20.0, 30.0]

// How many times too large or small a number may be, and still be put down to rounding.
pub const tolerance = 1.02

// A SAC file doesn't say where it was normalized. So as not to blame it for a wrong guess, this
// takes a usual frequency in the passband at which its A0 is right, if there is one.
pub fn Description.reference_frequency(self) -> F64 {
  if @frequency is some(stated) { return stated }
  shape = @shape()
  found = sensor.identify(shape) else return 1.0
  factor = @implied_factor() else return found.frequency
  for hertz in usual_frequencies {
    is_plausible = hertz == 1.0 or found.passes(shape, hertz)
    height = factor.abs() * shape.amplitude(hertz)
    if is_plausible and 1.0 / tolerance <= height <= tolerance { return hertz }
  }

  found.frequency
}

fn Description.implied_factor(self) -> F64? {
  if @factor is not none { return @factor }
  (try @constant) / (try @sensitivity)
}

// Gives a name such as "IA.JAGI..BHZ, from 2024-03-01".
pub fn channel_name(codes: [Text], start: Str) -> Text {
  if codes.all(code => code.is_empty()) { return "" }
  name = codes.map(code => if code is "??" | "--" { "" } else { code }).join(".")
  if start.is_empty() { name } else { "{name}, from {start.first_bytes(10)}" }
}
