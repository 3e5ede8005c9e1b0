// Many digitizers have an analog filter, whose poles and A0 are a stage after the sensor's.
import ./examples { Example }
import ./reading/reader
import ./rules/description { Description }
import ./rules/explanations { diagnose }
import ./wording/slips

fn read(text: Str) -> Description {
  :readable(whole) = reader.read(text) else panic("It should be read.")
  whole.channels[0]
}

const anti_alias = """
  <Stage number="3"><PolesZeros>
    <PzTransferFunctionType>LAPLACE (RADIANS/SECOND)</PzTransferFunctionType>
    <NormalizationFactor>63165</NormalizationFactor>
    <NormalizationFrequency>1</NormalizationFrequency>
    <Pole><Real>-63165</Real><Imaginary>0</Imaginary></Pole>
  </PolesZeros></Stage>
  """

test "a sensor's A0 in hertz is found behind a filter, and the new A0 is the sensor's own" {
  slipped =
    Example.wrong_motion.contents().replace("m/s", "m/s**2").replace("2.45957e13", "1.57812e10")
  file = read(slipped.replace("</Response>", "{anti_alias}</Response>"))
  best = diagnose(file, none).suggested[0]
  expect slips.instructions(file, best).ends_with("Multiply it by 1559. Make A0 2.45957×10¹³.")
  expect best.fits()
}
