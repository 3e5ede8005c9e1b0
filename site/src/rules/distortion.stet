import ./transfer { Transfer }

// What a wrong response does to a wave: how many times too large it comes out, and how many degrees
// ahead.
pub data Distortion { ratio: F64, phase: F64 }

// The sensor multiplies the wave by the real response, and a program divides it by the written one.
pub fn distortion(written: Transfer, real: Transfer, hertz: F64) -> Distortion {
  alike = real.converted(written.motion)
  Distortion {
    ratio: amplitude_ratio(written, alike, hertz),
    phase: alike.phase(hertz) - written.phase(hertz),
  }
}

// The two have to be for the same motion.
pub fn amplitude_ratio(written: Transfer, real: Transfer, hertz: F64) -> F64 {
  10.0.pow(real.level(hertz) - written.level(hertz))
}

// Ms, mb and ML are each the logarithm of an amplitude, plus terms that don't depend on it.
pub fn Distortion.magnitude_error(self) -> F64 { @ratio.log10() }
