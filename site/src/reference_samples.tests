// The files of the ticket that asked for a reference.
import ./reading/reader
import ./rules/contents { Contents }

// A 120 s sensor's calibration sheet.
pub const sheet = """
  Zeros (Hz): 0, 0
  Poles (Hz): -0.00589 ± 0.00589j, -80, -160, -180
  A0: 2304000 at 1 Hz
  Sensor gain: 1500 V/(m/s)
  Digitizer gain: 400000 counts/V
  """

// The same station's SAC file.
pub const sac = """
  * INPUT UNIT : M
  * SENSITIVITY : 6e8 (M/S)
  * A0 : 5.716e8
  ZEROS 3
  POLES 5
  -0.03701 0.03701
  -0.03701 -0.03701
  -502.65 0
  -1005.3 0
  -1131 0
  CONSTANT 3.4296e17
  """

pub const digitizer_twice = sac.replace(": 6e8", ": 2.4e14").replace("3.4296e17", "1.37184e23")
pub const factor_in_hertz = sac.replace("5.716e8", "2.304e6").replace("3.4296e17", "1.3824e15")

// A 120 s sensor, whose wrong labels make it a 19 s one.
pub const misread = """
  Zeros (Hz): 0, 0
  Poles (Hz): -0.037 ± 0.037j, -251.3, -131 ± 467.3j
  A0: 5.92e7 at 1 Hz
  Sensor gain: 1500 V/(m/s)
  Digitizer gain: 400000 counts/V
  """

pub const old_sensor = """
  Zeros (Hz): 0, 0
  Poles (Hz): -0.707 ± 0.707j
  A0: 1 at 10 Hz
  Sensor gain: 170 V/(m/s)
  Digitizer gain: 400000 counts/V
  """

pub const sheet_in_volts = sheet.replace("\nDigitizer gain: 400000 counts/V", "")

pub fn read(text: Str) -> Contents {
  :readable(whole) = reader.read(text) else panic("It should be read.")
  whole
}
