// Common sensors' responses, and the layouts that data centers write them in.
import ../rules/causes
import ../rules/checks
import ../rules/description { Description }
import ../rules/judgment
import ../testing/outcomes { best_guess, contents_of, only_channel }
import ../wording/slips

// Nominal responses of common sensors. Their A0s weren't worked out by this program.
table Model        | zeros: Str                      | poles: Str                                      | factor: F64 {
  sts_1            | ""                              | "-0.01234±0.01234j, -39.18±49.12j"              | 3948.58
  sts_2            | ""                              | "-0.037004±0.037016j, -251.33, -131.04±467.29j" | 6.0077e7
  sts_2_in_full    | "-15.15, -176.6, -463.1±430.5j" | "-0.037±0.037j, -15.64, -97.34±400.7j, -374.8, -520.3, -10530±10050j, -13300, -255.097" | 3.4684e17
  trillium_240     | "-91.66, -160.1, -3207"         | "-0.0177±0.0176j, -126.7, -192±259.1j, -557.7±1143j" | 4.517e5
  trillium_compact | "-392, -1960, -1490±1740j"      | "-0.03691±0.03702j, -343, -370±467j, -836±1522j, -4900±4700j, -6900, -15000" | 4.34493e17
}

fn sac_file(model: Model, origin_zeros: Int = 3, extra_gain: F64 = 1.0) -> Description {
  text = """
    * INPUT UNIT : M
    * INSTGAIN : 1500 (M/S)
    * SENSITIVITY : 6e8 (M/S)
    * A0 : {model.factor}
    Zeros: {"0, ".repeat(origin_zeros)}{model.zeros}
    Poles: {model.poles}
    CONSTANT {model.factor * 6e8 * extra_gain}
    """

  only_channel(text)
}

test "common sensors pass, and slips that are planted in them are found" (model: Model) {
  expect checks.run_checks(sac_file(model), none).map(check => check.agrees()) == [true, true, true]
  expect best_guess(sac_file(model, origin_zeros: 2)) == [:missing_zero]
  expect best_guess(sac_file(model, origin_zeros: 4)) == [:extra_zero]
  expect best_guess(sac_file(model, extra_gain: each(1500.0, 4e5))) is [:gain_twice(:constant, _)]
  expect best_guess(causes.correct(sac_file(model), [:factor_converted_to(:radians_per_second)]))
    == [:factor_converted_to(:hertz)]
}

// A KS-54000, as the data centers write it. Its A0 is for 0.02 Hz, where the curve has begun to
// fall.
const borehole = """
  * INPUT UNIT        : M
  * INSTGAIN          : 2.204000e+03 (M/S)
  * SENSITIVITY       : 9.244000e+08 (M/S)
  * A0                : 8.608300e+04
  ZEROS 3
  POLES 5
  -5.943130e+01 +0.000000e+00
  -2.271210e+01 +2.710650e+01
  -2.271210e+01 -2.710650e+01
  -4.800400e-03 +0.000000e+00
  -7.319900e-02 +0.000000e+00
  CONSTANT 7.957513e+13
  """

test "a SAC file that's normalized on the shoulder of its passband needs no correction" {
  whole = contents_of(borehole)
  expect whole.channels[0].reference_frequency() == 0.02
  expect best_guess(whole.channels[0]) == []
}

// Files with the fields that data centers add around the numbers, which the examples leave out.
// They're written from knowledge of those layouts, and weren't downloaded.

const resp = """
  #		<< IRIS SEED Reader, Release 5.3 >>
  B050F03     Station:     POS3
  B050F16     Network:     XX
  B052F03     Location:    ??
  B052F04     Channel:     BHZ
  B052F22     Start date:  2026,318,03:00:00.0000
  B052F23     End date:    No Ending Time
  B053F03     Transfer function type:                B [Analog (Hz)]
  B053F04     Stage sequence number:                 1
  B053F05     Response in units lookup:              M/S - Velocity in Meters Per Second
  B053F06     Response out units lookup:             V - Volts
  B053F07     A0 normalization factor:               -3.14000E-01
  B053F08     Normalization frequency:               +1.00000E+00
  B053F09     Number of zeroes:                      3
  B053F14     Number of poles:                       3
  #		  i  real          imag          real_error    imag_error
  B053F10-13    0  0.000000E+00  0.000000E+00  0.000000E+00  0.000000E+00
  B053F10-13    1  0.000000E+00  0.000000E+00  0.000000E+00  0.000000E+00
  B053F10-13    2  1.590000E+02  0.000000E+00  0.000000E+00  0.000000E+00
  B053F15-18    0 -2.356000E-02  2.356000E-02  0.000000E+00  0.000000E+00
  B053F15-18    1 -2.356000E-02 -2.356000E-02  0.000000E+00  0.000000E+00
  B053F15-18    2 -5.000000E+01  0.000000E+00  0.000000E+00  0.000000E+00
  B058F03     Stage sequence number:                 1
  B058F04     Gain:                                  8.000000E+02
  B058F05     Frequency of gain:                     1.000000E+00 HZ
  B058F06     Number of calibrations:                0
  B054F03     Transfer function type:                D
  B054F04     Stage sequence number:                 2
  B054F05     Response in units lookup:              V - Volts
  B054F06     Response out units lookup:             COUNTS - Digital Counts
  B054F07     Number of numerators:                  0
  B057F03     Stage sequence number:                 2
  B057F04     Input sample rate:                     2.000000E+02
  B058F03     Stage sequence number:                 2
  B058F04     Gain:                                  4.000000E+05
  B058F05     Frequency of gain:                     0.000000E+00 HZ
  B061F03     Stage sequence number:                 3
  B061F05     Symmetry type:                         C
  B061F08     Number of numerators:                  1
  B061F09       0  5.000000E-01
  B058F03     Stage sequence number:                 3
  B058F04     Gain:                                  1.000000E+00
  B058F05     Frequency of gain:                     0.000000E+00 HZ
  B058F03     Stage sequence number:                 0
  B058F04     Sensitivity:                           3.200000E+08
  B058F05     Frequency of sensitivity:              1.000000E+00 HZ
  """

const station_xml = """
  <?xml version="1.0" encoding="UTF-8"?>
  <FDSNStationXML xmlns="urn:fdsn/xml/station/1" xmlns:x="urn:x" schemaVersion="1.1">
  <Source>SeisComP</Source><Network code="XX" restrictedStatus="open"><Station code="POS3">
  <Latitude unit="DEGREES">-7.5</Latitude><Site><Name>Pos 3 &amp; 4</Name></Site>
  <Channel code="BHZ" startDate="2026-11-14T03:00:00Z" locationCode="" x:alternate=".A,_B">
  <CalibrationUnits><Name>A</Name></CalibrationUnits>
  <Sensor resourceId="Sensor/20261114#1"><Model>CMG-40T</Model></Sensor><DataLogger/>
  <Response><InstrumentSensitivity><Value>320000000</Value><Frequency>1</Frequency>
  <InputUnits><Name>M/S</Name><Description>Velocity</Description></InputUnits>
  <OutputUnits><Name>COUNTS</Name></OutputUnits></InstrumentSensitivity>
  <Stage number="1"><PolesZeros name="CMG-40T/30/g=800">
  <InputUnits><Name>M/S</Name></InputUnits><OutputUnits><Name>V</Name></OutputUnits>
  <PzTransferFunctionType>LAPLACE (HERTZ)</PzTransferFunctionType>
  <NormalizationFactor>-0.314</NormalizationFactor>
  <NormalizationFrequency unit="HERTZ">1</NormalizationFrequency>
  <Zero number="3"><Real minusError="0.0">0</Real><Imaginary>0</Imaginary></Zero>
  <Zero number="4"><Real>0</Real><Imaginary>-0.0</Imaginary></Zero>
  <Zero number="5"><Real>159</Real><Imaginary>0</Imaginary></Zero>
  <Pole number="0"><Real>-.0235600</Real><Imaginary>.0235600</Imaginary></Pole>
  <Pole number="1"><Real>-.0235600</Real><Imaginary>-.0235600</Imaginary></Pole>
  <Pole number="2"><Real>-50.</Real><Imaginary>0</Imaginary></Pole>
  </PolesZeros><StageGain><Value>800</Value><Frequency>1</Frequency></StageGain></Stage>
  <Stage number="2"><PolesZeros>
  <InputUnits><Name>V</Name></InputUnits><OutputUnits><Name>V</Name></OutputUnits>
  <PzTransferFunctionType>LAPLACE (RADIANS/SECOND)</PzTransferFunctionType>
  <NormalizationFactor>1</NormalizationFactor><NormalizationFrequency>0</NormalizationFrequency>
  </PolesZeros><StageGain><Value>1</Value><Frequency>0</Frequency></StageGain></Stage>
  <Stage number="3"><Coefficients>
  <InputUnits><Name>V</Name></InputUnits><OutputUnits><Name>COUNTS</Name></OutputUnits>
  <CfTransferFunctionType>DIGITAL</CfTransferFunctionType><Numerator>1</Numerator></Coefficients>
  <Decimation><InputSampleRate>200</InputSampleRate><Factor>1</Factor></Decimation>
  <StageGain><Value>400000</Value><Frequency>0</Frequency></StageGain></Stage>
  </Response></Channel></Station></Network></FDSNStationXML>
  """

test "a sound sensor with a negative A0 is cleared in either layout" {
  whole = contents_of(each(resp, station_xml))
  [file] = whole.channels else panic("There should be one channel.")
  expect judgment.judge(file, whole, none) == :sound and file.notes == []
  expect slips.portrait(file)
    == "a seismometer with a period of 30 s, giving 3.19×10⁸ counts per m/s at 1 Hz"
}
