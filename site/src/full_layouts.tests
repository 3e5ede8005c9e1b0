// Files with the fields that data centers add around the numbers, which the examples leave out.
// They're written from knowledge of those layouts, and weren't downloaded.
import ./rules/judgment
import ./testing/outcomes { contents_of }
import ./wording/slips

const resp = """
  #		<< IRIS SEED Reader, Release 5.3 >>
  B050F03     Station:     POS3
  B050F16     Network:     XX
  B052F03     Location:    ??
  B052F04     Channel:     BHZ
  B052F22     Start date:  2026,318,03:00:00.0000
  B052F23     End date:    No Ending Time
  B053F03     Transfer function type:                B [Analog (Hz)]
  B053F04     Stage sequence number:                 1
  B053F05     Response in units lookup:              M/S - Velocity in Meters Per Second
  B053F06     Response out units lookup:             V - Volts
  B053F07     A0 normalization factor:               -3.14000E-01
  B053F08     Normalization frequency:               +1.00000E+00
  B053F09     Number of zeroes:                      3
  B053F14     Number of poles:                       3
  #		  i  real          imag          real_error    imag_error
  B053F10-13    0  0.000000E+00  0.000000E+00  0.000000E+00  0.000000E+00
  B053F10-13    1  0.000000E+00  0.000000E+00  0.000000E+00  0.000000E+00
  B053F10-13    2  1.590000E+02  0.000000E+00  0.000000E+00  0.000000E+00
  B053F15-18    0 -2.356000E-02  2.356000E-02  0.000000E+00  0.000000E+00
  B053F15-18    1 -2.356000E-02 -2.356000E-02  0.000000E+00  0.000000E+00
  B053F15-18    2 -5.000000E+01  0.000000E+00  0.000000E+00  0.000000E+00
  B058F03     Stage sequence number:                 1
  B058F04     Gain:                                  8.000000E+02
  B058F05     Frequency of gain:                     1.000000E+00 HZ
  B058F06     Number of calibrations:                0
  B054F03     Transfer function type:                D
  B054F04     Stage sequence number:                 2
  B054F05     Response in units lookup:              V - Volts
  B054F06     Response out units lookup:             COUNTS - Digital Counts
  B054F07     Number of numerators:                  0
  B057F03     Stage sequence number:                 2
  B057F04     Input sample rate:                     2.000000E+02
  B058F03     Stage sequence number:                 2
  B058F04     Gain:                                  4.000000E+05
  B058F05     Frequency of gain:                     0.000000E+00 HZ
  B061F03     Stage sequence number:                 3
  B061F05     Symmetry type:                         C
  B061F08     Number of numerators:                  1
  B061F09       0  5.000000E-01
  B058F03     Stage sequence number:                 3
  B058F04     Gain:                                  1.000000E+00
  B058F05     Frequency of gain:                     0.000000E+00 HZ
  B058F03     Stage sequence number:                 0
  B058F04     Sensitivity:                           3.200000E+08
  B058F05     Frequency of sensitivity:              1.000000E+00 HZ
  """

const station_xml = """
  <?xml version="1.0" encoding="UTF-8"?>
  <FDSNStationXML xmlns="urn:fdsn/xml/station/1" xmlns:x="urn:x" schemaVersion="1.1">
  <Source>SeisComP</Source><Network code="XX" restrictedStatus="open"><Station code="POS3">
  <Latitude unit="DEGREES">-7.5</Latitude><Site><Name>Pos 3 &amp; 4</Name></Site>
  <Channel code="BHZ" startDate="2026-11-14T03:00:00Z" locationCode="" x:alternate=".A,_B">
  <CalibrationUnits><Name>A</Name></CalibrationUnits>
  <Sensor resourceId="Sensor/20261114#1"><Model>CMG-40T</Model></Sensor><DataLogger/>
  <Response><InstrumentSensitivity><Value>320000000</Value><Frequency>1</Frequency>
  <InputUnits><Name>M/S</Name><Description>Velocity</Description></InputUnits>
  <OutputUnits><Name>COUNTS</Name></OutputUnits></InstrumentSensitivity>
  <Stage number="1"><PolesZeros name="CMG-40T/30/g=800">
  <InputUnits><Name>M/S</Name></InputUnits><OutputUnits><Name>V</Name></OutputUnits>
  <PzTransferFunctionType>LAPLACE (HERTZ)</PzTransferFunctionType>
  <NormalizationFactor>-0.314</NormalizationFactor>
  <NormalizationFrequency unit="HERTZ">1</NormalizationFrequency>
  <Zero number="3"><Real minusError="0.0">0</Real><Imaginary>0</Imaginary></Zero>
  <Zero number="4"><Real>0</Real><Imaginary>-0.0</Imaginary></Zero>
  <Zero number="5"><Real>159</Real><Imaginary>0</Imaginary></Zero>
  <Pole number="0"><Real>-.0235600</Real><Imaginary>.0235600</Imaginary></Pole>
  <Pole number="1"><Real>-.0235600</Real><Imaginary>-.0235600</Imaginary></Pole>
  <Pole number="2"><Real>-50.</Real><Imaginary>0</Imaginary></Pole>
  </PolesZeros><StageGain><Value>800</Value><Frequency>1</Frequency></StageGain></Stage>
  <Stage number="2"><PolesZeros>
  <InputUnits><Name>V</Name></InputUnits><OutputUnits><Name>V</Name></OutputUnits>
  <PzTransferFunctionType>LAPLACE (RADIANS/SECOND)</PzTransferFunctionType>
  <NormalizationFactor>1</NormalizationFactor><NormalizationFrequency>0</NormalizationFrequency>
  </PolesZeros><StageGain><Value>1</Value><Frequency>0</Frequency></StageGain></Stage>
  <Stage number="3"><Coefficients>
  <InputUnits><Name>V</Name></InputUnits><OutputUnits><Name>COUNTS</Name></OutputUnits>
  <CfTransferFunctionType>DIGITAL</CfTransferFunctionType><Numerator>1</Numerator></Coefficients>
  <Decimation><InputSampleRate>200</InputSampleRate><Factor>1</Factor></Decimation>
  <StageGain><Value>400000</Value><Frequency>0</Frequency></StageGain></Stage>
  </Response></Channel></Station></Network></FDSNStationXML>
  """

test "a sound sensor with a negative A0 is cleared in either layout" {
  whole = contents_of(each(resp, station_xml))
  [file] = whole.channels else panic("There should be one channel.")
  expect judgment.judge(file, whole, none) == :sound and file.notes == []
  expect slips.portrait(file)
    == "a seismometer with a period of 30 s, giving 3.19×10⁸ counts per m/s at 1 Hz"
}
