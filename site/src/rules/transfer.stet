// The response itself, whichever way a file wrote it down.
import math
import ./complex { Complex, origin }

// `order` is how many times displacement is differentiated to get this motion.
pub table Motion | order: Int | unit: Str | title: Str {
  displacement   | 0          | "m"       | "Displacement"
  velocity       | 1          | "m/s"     | "Velocity"
  acceleration   | 2          | "m/s²"    | "Acceleration"
}

// The output for each unit of `motion` is scale × ∏(s − zero) / ∏(s − pole), where s = 2πif.
// The poles and zeros are always in radians per second.
pub data Transfer { zeros: List<Complex>, poles: List<Complex>, scale: F64, motion: Motion }

// The base 10 logarithm of the amplitude. Logarithms are added, since a long product can overflow.
pub fn Transfer.level(self, hertz: F64) -> F64 {
  s = Complex(0.0, math.tau * hertz)
  rise = math.sum_of(@zeros, zero => s.minus(zero).length().log10())
  fall = math.sum_of(@poles, pole => s.minus(pole).length().log10())
  @scale.abs().log10() + rise - fall
}

pub fn Transfer.amplitude(self, hertz: F64) -> F64 { 10.0.pow(@level(hertz)) }

// How far the output leads the ground, from −180 up to 180 degrees.
pub fn Transfer.phase(self, hertz: F64) -> F64 {
  s = Complex(0.0, math.tau * hertz)
  lead = math.sum_of(@zeros, zero => s.minus(zero).angle())
  lag = math.sum_of(@poles, pole => s.minus(pole).angle())
  flip = if @scale < 0.0 { 180.0 } else { 0.0 }
  ((lead - lag).to_degrees() + flip + 180.0).floor_mod(360.0) - 180.0
}

// Describes the same instrument by its output for another kind of motion.
pub fn Transfer.converted(self, motion: Motion) -> Transfer {
  claim result.motion == motion and identical(result.scale, @scale)
  claim if @motion == :velocity and motion == :displacement {
    identical(result.zeros, @zeros + [Complex { re: 0.0, im: 0.0 }])
      and identical(result.poles, @poles)
  }

  claim if motion == @motion { identical(result, self) }

  // No conversion adds, drops or moves a bend in the curve.
  claim identical(off_origin(result.zeros), off_origin(@zeros))
  claim identical(off_origin(result.poles), off_origin(@poles))
  claim result.zeros.size - result.poles.size
    == @zeros.size - @poles.size + @motion.order - motion.order

  var converted = Transfer { ..self, motion }
  steps = @motion.order - motion.order
  if steps >= 1 { converted.zeros.push(origin) }
  if steps == 2 { converted.zeros.push(origin) }
  if steps <= -1 { converted.divide_by_s() }
  if steps == -2 { converted.divide_by_s() }
  converted
}

spec fn off_origin(roots: [Complex]) -> [Complex] { roots.filter(root => not root.is_origin()) }

fn Transfer.divide_by_s(edit self) {
  if @zeros.find_last_where(zero => zero.is_origin()) is some(index) {
    _ = @zeros.remove(index)
  } else {
    @poles.push(origin)
  }
}
