import ./complex { pair }

// A 1 Hz geophone with a damping of 0.6, whose amplitude at 1 Hz is its gain over twice that.
fn geophone_curve() -> Transfer {
  poles = pair(-0.6 * math.tau, 0.8 * math.tau)
  Transfer { zeros: [origin, origin], poles, scale: 120.0, motion: :velocity }
}

test "a geophone has the amplitude and phase of a damped spring" {
  expect geophone_curve().amplitude(1.0).is_near(100.0, 1e-9)
  expect geophone_curve().amplitude(1000.0).is_near(120.0, 1e-3)
  expect geophone_curve().amplitude(0.001).is_near(120e-6, 1e-9)
  expect geophone_curve().phase(1.0).is_near(90.0, 1e-9)
  expect Transfer { ..geophone_curve(), scale: -120.0 }.phase(1.0).is_near(-90.0, 1e-9)
}

test "displacement has one more zero at the origin than velocity" {
  expect geophone_curve().converted(:displacement).zeros == [origin, origin, origin]
  expect geophone_curve().converted(:acceleration).zeros == [origin]
}

test "each step toward displacement multiplies the amplitude by 2πf" (from: Motion, to: Motion) {
  start = Transfer { ..geophone_curve(), zeros: List.filled(each(0..4), origin), motion: from }
  ratio = start.converted(to).amplitude(3.0) / start.amplitude(3.0)
  expect ratio.is_near((math.tau * 3.0).powi(from.order - to.order), 1e-9)
}
