// The texts that several files of tests paste.
import ../examples { Example }

// A sound 30 s sensor, of 6×10⁸ counts per m/s.
pub const broadband_sheet = """
  Zeros (Hz): 0, 0
  Poles (Hz): -0.02356 ± 0.02356j, -80, -160, -180
  A0: 2304000 at 1 Hz
  Sensor gain: 1500 V/(m/s)
  Digitizer gain: 400000 counts/V
  """

// A sound 30 s sensor, whose A0 is right at 1 Hz.
pub const broadband_sac = """
  * INPUT UNIT : M
  * SENSITIVITY : 4e8 (M/S)
  * A0 : 5.716e8
  ZEROS 3
  POLES 5
  -0.148 0.148
  -0.148 -0.148
  -502.65 0
  -1005.3 0
  -1131 0
  CONSTANT 2.2864e17
  """

// A 1 Hz sensor with a damping of 0.6. It gives 1200 / 1.2 = 1000 at 1 Hz, with a phase of 90°.
pub const listed_geophone = """
  Zeros (Hz): 0, 0
  Poles (Hz): -0.6 ± 0.8j
  A0: 1 at 100 Hz
  Sensor gain: 1200 V/(m/s)
  """

// A 120 s sensor's calibration sheet.
pub const station_sheet = """
  Zeros (Hz): 0, 0
  Poles (Hz): -0.00589 ± 0.00589j, -80, -160, -180
  A0: 2304000 at 1 Hz
  Sensor gain: 1500 V/(m/s)
  Digitizer gain: 400000 counts/V
  """

pub const sheet_in_volts = station_sheet.replace("\nDigitizer gain: 400000 counts/V", "")

// The same station's SAC file.
pub const station_sac = """
  * INPUT UNIT : M
  * SENSITIVITY : 6e8 (M/S)
  * A0 : 5.716e8
  ZEROS 3
  POLES 5
  -0.03701 0.03701
  -0.03701 -0.03701
  -502.65 0
  -1005.3 0
  -1131 0
  CONSTANT 3.4296e17
  """

pub const digitizer_twice =
  station_sac.replace(": 6e8", ": 2.4e14").replace("3.4296e17", "1.37184e23")

pub const factor_in_hertz =
  station_sac.replace("5.716e8", "2.304e6").replace("3.4296e17", "1.3824e15")

// A 120 s sensor, whose wrong labels make it a 19 s one.
pub const misread = """
  Zeros (Hz): 0, 0
  Poles (Hz): -0.037 ± 0.037j, -251.3, -131 ± 467.3j
  A0: 5.92e7 at 1 Hz
  Sensor gain: 1500 V/(m/s)
  Digitizer gain: 400000 counts/V
  """

// The 1 Hz sensor that the station had before.
pub const old_sensor = """
  Zeros (Hz): 0, 0
  Poles (Hz): -0.707 ± 0.707j
  A0: 1 at 10 Hz
  Sensor gain: 170 V/(m/s)
  Digitizer gain: 400000 counts/V
  """

pub const geophone_gains = """
  Sensor gain: 170 V/(m/s)
  Digitizer gain: 400000 counts/V
  Total sensitivity: 6.8e7 counts/(m/s)
  """

// These two give a natural frequency and a damping in place of their poles.
pub const calibrated_geophone = "Natural frequency: 1 Hz\nDamping: 0.6\n{geophone_gains}"

pub const calibrated_accelerometer = """
  Natural frequency: 50 Hz
  Damping: 0.6
  Sensor gain: 2.5 V/g
  Digitizer gain: 400000 counts/V
  """

// A 120 s sensor that has been calibrated in the field.
pub const recalibrated = "{station_sheet}\nNatural period: 100 s\nDamping: 0.6"

// Its natural period and damping give the two poles that it doesn't list.
pub const high_poles = """
  Zeros (rad/s): 0, 0
  Poles (rad/s): -251.3, -131 ± 467.3j
  A0: 5.92e7 at 1 Hz
  Sensor gain: 1500 V/(m/s)
  Natural period: 120 s
  Damping: 0.707
  """

// Its total should be 10⁶.
pub const per_g = """
  Poles (Hz): -30 ± 40j
  A0: 2500 at 1 Hz
  Sensor gain: 2.5 V/g
  Digitizer gain: 400000 counts/V
  Total sensitivity: 4e11 counts/g
  """

// The total is right, and the digitizer's gain is there again as stage 4.
pub const repeated_digitizer = Example.gain_twice.contents()
  .replace("7.29E+10", "2.28E+09")
  .replace(
    "# The whole chain",
    """
      B058F03 Stage sequence number: 4
      B058F04 Gain: 419430
      B058F05 Frequency of gain: 5 HZ
      # The whole chain
      """,
  )

// The first lines of a RESP file, whose digitizer's gain is on lines 32 to 34.
pub fn resp_cut_at(count: Int) -> Text {
  Example.gain_twice.contents().lines()[..count].map(line => "{line}").join("\n")
}

// A SAC file's channel that records air pressure.
pub const barometer_sac = """
  * CHANNEL : BDF
  * INPUT UNIT : PA
  * SENSITIVITY : 8000 (PA)
  * A0 : 1
  ZEROS 1
  POLES 1
  -0.0628 0
  CONSTANT 8000
  """

// An accelerometer that was entered as a velocity sensor.
pub const mislabeled_accelerometer = """
  * INPUT UNIT : M
  * SENSITIVITY : 1.07e5 (M/S)
  * A0 : 9.866e7
  ZEROS 1
  POLES 3
  -222.1 222.1
  -222.1 -222.1
  -1000 0
  CONSTANT 1.05566e13
  """

// A sound accelerometer, if both units are for acceleration.
pub fn labeled_accelerometer(stage_unit: Str, total_unit: Str) -> Text {
  total = "<InputUnits><Name>{total_unit}</Name></InputUnits></InstrumentSensitivity>"
  Example.wrong_motion.contents()
    .replace("m/s", stage_unit)
    .replace("</InstrumentSensitivity>", total)
}

// One in each format: a sheet, SAC, RESP and StationXML.
pub fn sound_files() -> List<Text> {
  [
    Example.sound.contents(),
    Example.missing_zero.contents().replace("ZEROS 5", "ZEROS 6"),
    Example.gain_twice.contents().replace("7.29E+10", "2.28E+09"),
    labeled_accelerometer("m/s**2", "m/s**2"),
  ]
}

pub const unstable_sheet = station_sheet.replace("-80", "80")

pub const resp_in_nanometers = Example.gain_twice.contents()
  .replace("M/S", "NM/S")
  .replace(" 170", " 1.7E-07")
  .replace("7.29E+10", "72.9")

pub const sac_in_nanometers =
  Example.hertz.contents().replace("UNIT  : M", "UNIT  : NM").replace("e+15", "e+06")
