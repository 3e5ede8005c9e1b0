import math
import ./complex { Complex, origin, pair }

fn spring(hertz: F64, zero_count: Int, others: List<Complex> = []) -> Transfer {
  part = math.tau * hertz * 0.5.sqrt()
  zeros = List.filled(zero_count, origin)
  Transfer { zeros, poles: pair(-part, part) + others, scale: 1.0, motion: :velocity }
}

test "a seismometer has three zeros for displacement, two for velocity and one for acceleration" {
  hertz = each(1.0 / 360.0, 1.0 / 30.0, 0.2, 1.0, 2.0, 4.5, 10.0)
  (count, motion) = each((3, Motion.displacement), (2, Motion.velocity), (1, Motion.acceleration))
  sensor = identify(spring(hertz, count, others: pair(-500.0, 500.0)))
  expect sensor?.kind == Kind.seismometer
  expect sensor?.described_motion() == motion
}

test "an accelerometer has one fewer for each" {
  hertz = each(50.0, 200.0)
  (count, motion) = each((2, Motion.displacement), (1, Motion.velocity), (0, Motion.acceleration))
  expect identify(spring(hertz, count))?.kind == Kind.accelerometer
  expect identify(spring(hertz, count))?.described_motion() == motion
}

test "a high-pass filter's third zero isn't mistaken for displacement" {
  filtered = spring(1.0, 3, others: [Complex(-1.083, 0.0)])
  expect identify(filtered)?.described_motion() == Motion.velocity
}

test "a curve that fits no sensor or no motion gets no guess" {
  expect identify(spring(0.05, 2, others: pair(-0.1, 0.1))) is none
  expect identify(spring(0.01, 4))?.described_motion() is none
}
