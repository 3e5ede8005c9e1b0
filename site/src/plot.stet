// Where things go on the charts. Places are percentages of the width and the height.
import math
import ./rules/transfer { Transfer }

// A logarithmic axis, from one whole power of ten to another.
pub data Axis { low: Int, high: Int }

const most_ticks = 8

// Covers every level that's finite, with a margin in decades.
pub fn Axis.around(levels: [F64], margin: F64) -> Axis {
  finite = levels.filter(level => level.is_finite())
  low = ((finite.min() else 0.0) - margin).floor().to_int_clamped()
  Axis { low, high: ((finite.max() else 0.0) + margin).ceil().to_int_clamped() }
}

pub fn Axis.percent(self, level: F64) -> F64 { 100.0 * (level - F64(@low)) / F64(@high - @low) }

pub fn Axis.value_at(self, percent: F64) -> F64 {
  10.0.pow(F64(@low) + F64(@high - @low) * percent / 100.0)
}

// The powers of ten to label.
pub fn Axis.ticks(self) -> List<Int> {
  step = (@high - @low).ceil_div(most_ticks)
  List.filled_by(@high - @low + 1, i => @low + i).filter(tick => tick % step == 0)
}

pub data Frame { across: Axis, up: Axis, frequencies: List<F64> }

const steps = 320

// Shows every bend, and at least the band from 100 s to 10 Hz in which earthquakes are measured.
pub fn Frame.around(curves: [Transfer]) -> Frame {
  roots = curves.flat_map(curve => curve.zeros + curve.poles)
  corners = roots.map(root => root.length() / math.tau).filter(hertz => 1e-9 < hertz < 1e9)
  across = Axis.around(corners.map(hertz => hertz.log10()) + [-1.5, 1.0], 0.5)

  // A sharp resonance could fall between even steps, so each corner is a point too.
  even = List.filled_by(steps + 1, i => across.value_at(100.0 * F64(i) / F64(steps)))
  frequencies = (even + corners).sorted()
  up = Axis.around(curves.flat_map(curve => frequencies.map(hertz => curve.level(hertz))), 0.3)
  Frame { across, up, frequencies }
}

pub fn Frame.x(self, hertz: F64) -> F64 { @across.percent(hertz.log10()) }

// It's rounded to three digits, since a pointer is no more exact than that.
pub fn Frame.frequency_at(self, x: F64) -> F64 {
  hertz = @across.value_at(x)
  hertz.round_to((2.0 - hertz.log10().floor()).to_int_clamped(0, 15))
}

pub fn Frame.y(self, level: F64) -> F64 { 100.0 - @up.percent(level) }

pub fn phase_y(degrees: F64) -> F64 { 50.0 - degrees / 3.6 }

pub data Point { x: F64, y: F64 }

pub fn Frame.point(self, curve: Transfer, hertz: F64) -> Point {
  Point { x: @x(hertz), y: @y(curve.level(hertz)) }
}

pub fn Point.is_in_frame(self) -> Bool { 0.0 <= @x.round() <= 100.0 and 0.0 <= @y <= 100.0 }

pub fn Frame.amplitudes(self, curve: Transfer) -> List<Point> {
  @frequencies.map(hertz => @point(curve, hertz))
}

pub fn Frame.phases(self, curve: Transfer) -> List<Point> {
  @frequencies.map(hertz => Point { x: @x(hertz), y: phase_y(curve.phase(hertz)) })
}

// An SVG path through the points. It lifts the pen at a jump, as where a phase wraps round.
pub fn path(points: [Point], longest_jump: F64 = F64.infinity()) -> Text {
  drawn = points.filter(point => point.y.is_finite())
  var text = ""
  for i, point in drawn {
    is_joined = i > 0 and (point.y - drawn[i - 1].y).abs() <= longest_jump
    text.add("{if is_joined { "L" } else { "M" }}{point.x.to_fixed(2)},{point.y.to_fixed(2)} ")
  }

  text
}

expect Axis.around([-F64.infinity(), 2.2, 3.9], 0.3) == Axis { low: 1, high: 5 }
expect Axis.around([], 0.3) == Axis { low: -1, high: 1 }
expect Axis { low: -3, high: 9 }.ticks() == [-2, 0, 2, 4, 6, 8]
