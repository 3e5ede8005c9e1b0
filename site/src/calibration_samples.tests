// The sheets of the ticket that asked for a natural frequency and a damping.
import ./reference_samples
import ./rules/description { Description }

pub const gains = """
  Sensor gain: 170 V/(m/s)
  Digitizer gain: 400000 counts/V
  Total sensitivity: 6.8e7 counts/(m/s)
  """

// The ticket calls this G.
pub const geophone = "Natural frequency: 1 Hz\nDamping: 0.6\n{gains}"

pub const accelerometer = """
  Natural frequency: 50 Hz
  Damping: 0.6
  Sensor gain: 2.5 V/g
  Digitizer gain: 400000 counts/V
  """

// A 120 s sensor that has been calibrated in the field.
pub const recalibrated = "{reference_samples.sheet}\nNatural period: 100 s\nDamping: 0.6"

pub const high_poles = """
  Zeros (rad/s): 0, 0
  Poles (rad/s): -251.3, -131 ± 467.3j
  A0: 5.92e7 at 1 Hz
  Sensor gain: 1500 V/(m/s)
  Natural period: 120 s
  Damping: 0.707
  """

pub fn only_channel(text: Str) -> Description {
  [file] = reference_samples.read(text).channels else panic("There should be one channel.")
  file
}
