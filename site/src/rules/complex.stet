// A point of the complex plane, which is where poles and zeros lie.
pub data Complex { re: F64, im: F64 }

pub const origin = Complex { re: 0.0, im: 0.0 }

pub fn Complex.new(re: F64, im: F64) -> Complex { Complex { re, im } }

pub fn Complex.is_origin(self) -> Bool { @re == 0.0 and @im == 0.0 }

pub fn Complex.conjugate(self) -> Complex { Complex(@re, -@im) }

pub fn Complex.length(self) -> F64 { @re.hypot(@im) }

pub fn Complex.angle(self) -> F64 { @im.atan2(@re) }

pub fn Complex.minus(self, other: Complex) -> Complex { Complex(@re - other.re, @im - other.im) }

pub fn Complex.scaled(self, factor: F64) -> Complex { Complex(@re * factor, @im * factor) }

pub fn pair(re: F64, im: F64) -> List<Complex> { [Complex(re, im), Complex(re, -im)] }
