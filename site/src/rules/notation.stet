// Gains are worked with in volts, counts and meters. This is the way back to what a line says.
import ./transfer { Motion }

// The length in a unit of ground motion. `size` is in meters, so nm/s has a size of 1e-9.
pub table Length | size: F64 | symbol: Str {
  meter          | 1.0       | "m"
  centimeter     | 1e-2      | "cm"
  millimeter     | 1e-3      | "mm"
  micrometer     | 1e-6      | "µm"
  nanometer      | 1e-9      | "nm"
  gravity        | 9.80665   | "g"
}

// Only acceleration can be in g, so for any other motion that gives way to meters.
pub fn Length.unit(self, motion: Motion) -> Text {
  if self != :gravity { return motion.unit.replace("m", @symbol) }
  if motion == :acceleration { @symbol } else { motion.unit }
}

// A digitizer's gain is `inverse` if it's given as the voltage of one count.
pub type Form = ratio | inverse | decibels

// How a line writes a gain. `scale` is for its voltages, as 1e-3 is for mV/g. `name` is its unit,
// unless that's the one that gains are worked with.
pub data Notation {
  form: Form = :ratio,
  scale: F64 = 1.0,
  length: Length = :meter,
  name: Text = "",
}

// The number that such a line would have for this gain.
pub fn Notation.write(self, gain: F64) -> F64 {
  match @form {
    :ratio => gain * @length.size / @scale
    :inverse => 1.0 / (gain * @scale)
    :decibels => 20.0 * gain.abs().log10()
  }
}

// Changes g to meters, and returns how many times larger that makes a gain whose number is kept.
pub fn Notation.leave_gravity(edit self) -> F64 {
  if @length != :gravity { return 1.0 }
  self = Notation { scale: @scale }
  Length.gravity.size
}

pub fn Notation.named(self, unit: Str) -> Notation {
  if self == Notation {} { self } else { Notation { ..self, name: unit } }
}
