import ./transfer { Transfer }

// What a wrong response does to a wave: how many times too large it comes out, and how many degrees
// ahead.
pub data Distortion { ratio: F64, phase: F64 }

// The sensor multiplies the wave by the real response, and a program divides it by the written one.
pub fn distortion(written: Transfer, real: Transfer, hertz: F64) -> Distortion {
  alike = real.converted(written.motion)
  Distortion {
    ratio: 10.0.pow(alike.level(hertz) - written.level(hertz)),
    phase: alike.phase(hertz) - written.phase(hertz),
  }
}

// Ms, mb and ML are each the logarithm of an amplitude, plus terms that don't depend on it.
pub fn Distortion.magnitude_error(self) -> F64 { @ratio.log10() }
