// Many digitizers have an analog filter, whose poles and A0 are a stage after the sensor's.
import math
import ./examples { Example }
import ./rules/causes
import ./rules/checks { Total }
import ./rules/explanations { diagnose }
import ./testing/outcomes { channel }
import ./wording/slips

const anti_alias = """
  <Stage number="3"><PolesZeros>
    <PzTransferFunctionType>LAPLACE (RADIANS/SECOND)</PzTransferFunctionType>
    <NormalizationFactor>63165</NormalizationFactor>
    <NormalizationFrequency>1</NormalizationFrequency>
    <Pole><Real>-63165</Real><Imaginary>0</Imaginary></Pole>
  </PolesZeros></Stage>
  """

test "a sensor's A0 in hertz is found behind a filter, and the new A0 is the sensor's own" {
  slipped =
    Example.wrong_motion.contents().replace("m/s", "m/s**2").replace("2.45957e13", "1.57812e10")
  file = channel(slipped.replace("</Response>", "{anti_alias}</Response>"))
  best = diagnose(file, none).suggested[0]
  expect slips.instructions(file, best).ends_with("Multiply it by 1559. Make A0 2.45957×10¹³.")
  expect best.fits()
}

test "a wrong A0 in the filter fails the check of A0 too" {
  sound = Example.wrong_motion.contents().replace("m/s", "m/s**2")
  file =
    channel(sound.replace("</Response>", "{anti_alias.replace(">63165<", ">6316.5<")}</Response>"))
  expect checks.check_total(file, :factor)?.mismatch().is_near(10.0, 0.001) == true
}

data Filter { is_high_pass: Bool, is_in_hertz: Bool, normalized_at: F64 }

fn Filter.corner(self) -> F64 {
  if @is_high_pass { 2.0 } else { 400.0 }
}

// A first-order filter's amplitude, as the textbooks give it.
fn Filter.height(self, hertz: F64) -> F64 {
  (if @is_high_pass { hertz } else { @corner() }) / hertz.hypot(@corner())
}

fn Filter.gain(self, hertz: F64) -> F64 { @height(hertz) / @height(@normalized_at) }

fn Filter.stage(self) -> Text {
  pole = @corner() * if @is_in_hertz { 1.0 } else { math.tau }
  """
    B053F03 Type: {if @is_in_hertz { "B" } else { "A" }}
    B053F04 Stage: 4
    B053F07 A0: {(if @is_high_pass { 1.0 } else { pole }) / @height(@normalized_at)}
    B053F08 Frequency: {@normalized_at}
    B053F09 Zeros: {if @is_high_pass { "1\nB053F10-13 0 0 0" } else { "0" }}
    B053F14 Poles: 1
    B053F15-18 0 {-pole} 0
    B058F03 Stage: 4
    B058F04 Gain: 1
    B058F05 Frequency: {@normalized_at}
    """
}

test "a sound filter changes no total's mismatch, and no correction changes the filter" {
  filter = Filter {
    is_high_pass: each(false, true),
    is_in_hertz: each(false, true),
    normalized_at: each(1.0, 5.0, 50.0),
  }

  // Its gains and its A0 are for 5 Hz.
  sensor = Example.gain_twice.contents().replace("type:  A", "type: {each("A", "B")}")
  alone = channel(sensor)
  joined = channel(sensor.replace("7.29E+10", "{7.29e10 * filter.gain(5.0)}") + filter.stage())
  var tries: List<List<causes.Cause>> = [[]]
  for cause in causes.possible_causes(alone) { tries.push([cause]) }
  for tried in tries {
    (plain, filtered) = (causes.correct(alone, tried), causes.correct(joined, tried))
    expect is_alike(filtered.factor, plain.factor)
    for total in [Total.factor, Total.sensitivity] {
      expect is_alike(
        checks.check_total(filtered, total)?.mismatch(),
        checks.check_total(plain, total)?.mismatch(),
      )
    }

    for hertz in [0.1, 5.0, 1000.0] {
      wanted = plain.transfer().amplitude(hertz) * filter.gain(hertz)
      expect is_alike(filtered.transfer().amplitude(hertz), wanted)
    }
  }
}

fn is_alike(found: F64?, wanted: F64?) -> Bool {
  found is some(a) and wanted is some(b) and (a / b).is_near(1.0, 1e-9)
}
