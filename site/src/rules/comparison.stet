// Holds a file's curve against one that the person trusts.
import ./description { Description }
import ./distortion { amplitude_ratio, distortion }
import ./transfer { Transfer }

// In hertz.
pub data Band { low: F64, high: F64 } where 0.0 < low < high

const steps = 60

// They're evenly spaced on the logarithmic axis.
pub fn Band.frequencies(self) -> List<F64> {
  claim result.size == 61 and result[0] == @low and result[60] == @high

  (start, span) = (@low.log10(), @high.log10() - @low.log10())
  between = List.filled_by(steps - 1, i => 10.0.pow(start + span * F64(i + 1) / F64(steps)))
  [@low] + between + [@high]
}

// A response that's trusted, and where a file has to match it.
pub data Baseline { response: Description, band: Band }

// The last digit is for the logarithms' rounding, which would fail a gain that's just 5% off.
pub const reference_tolerance = 1.050000000001

const phase_tolerance = 10.0
const reversed_degrees = 170.0

// A ratio that varies by less than this is the same across the band.
const level_tolerance = 1.01

pub fn Baseline.gives_heights(self, file: Description) -> Bool {
  file.is_scaled() and @response.is_scaled() and output_of(file) == output_of(@response)
}

// RESP and StationXML spell a unit as they please.
pub fn output_of(file: Description) -> Text {
  name = file.output.lower_ascii()
  if name is "volt" | "volts" { "v" } else { name }
}

// The curve that this file should have. If only shapes can be compared, the two meet at 1 Hz.
pub fn Baseline.curve_for(self, file: Description) -> Transfer {
  claim if @gives_heights(file) {
    identical(result, @response.transfer().converted(file.motion))
  }

  var curve = @response.transfer().converted(file.motion)
  if not @gives_heights(file) { curve.scale /= amplitude_ratio(file.transfer(), curve, 1.0) }
  curve
}

// `mismatch` is the worst ratio of amplitudes, and `hertz` is where, unless it's across the band.
pub data Comparison { mismatch: F64, hertz: F64? }

pub fn Comparison.agrees(self) -> Bool { @mismatch <= reference_tolerance }

pub fn Baseline.compare(self, file: Description) -> Comparison {
  claim result.mismatch >= 1.0

  // It's never played down, at any frequency, whichever curve is the higher.
  claim result.mismatch == F64.infinity() or every hertz in @band.frequencies() {
    ratio = amplitude_ratio(file.transfer(), @curve_for(file), hertz)
    ratio <= result.mismatch and 1.0 / ratio <= result.mismatch
  }

  (written, trusted, frequencies) = (file.transfer(), @curve_for(file), @band.frequencies())
  ratios = frequencies.map(hertz => amplitude_ratio(written, trusted, hertz))
  sizes = ratios.map(either_way_up)
  worst = find_largest(sizes)
  prove sizes[worst] == F64.infinity()
    or every ratio in ratios { ratio <= sizes[worst] and 1.0 / ratio <= sizes[worst] }
  is_level = ratios.all(one => ratios.all(other => one / other < level_tolerance))
  Comparison { mismatch: sizes[worst], hertz: if is_level { none } else { frequencies[worst] } }
}

// Amplitudes that can't be compared, such as two zeros, are infinitely far apart.
fn either_way_up(ratio: F64) -> F64 {
  claim result >= 1.0
  claim result == F64.infinity() or (ratio <= result and 1.0 / ratio <= result)

  size = if ratio >= 1.0 { ratio } else { 1.0 / ratio }
  if size >= 1.0 { size } else { F64.infinity() }
}

fn find_largest(values: [F64]) -> Int {
  require not values.is_empty()
  claim 0 <= result < values.size
  claim every value in values { not (value > values[result]) }

  var largest = 0
  for i, value in values {
    if value > values[largest] { largest = i }
  }

  largest
}

pub type PhaseFault = reversed | shifted(degrees: F64, hertz: F64)

// Phases mean little between curves whose amplitudes differ, so those get no phase fault.
pub fn Baseline.phase_fault(self, file: Description) -> PhaseFault? {
  spec apart =
    @band.frequencies().map(hertz => degrees_apart(file.transfer(), @curve_for(file), hertz))
  claim (result is none) == (not @compare(file).agrees() or every it in apart { it <= 10.0 })
  claim (result is some(:reversed))
    == (@compare(file).agrees() and every it in apart { it > 170.0 })

  if not @compare(file).agrees() { return none }
  (written, trusted, frequencies) = (file.transfer(), @curve_for(file), @band.frequencies())
  angles = frequencies.map(hertz => degrees_apart(written, trusted, hertz))
  if angles.all(angle => angle <= phase_tolerance) { return none }
  if angles.all(angle => angle > reversed_degrees) { return PhaseFault.reversed }
  worst = find_largest(angles)
  PhaseFault.shifted(angles[worst], frequencies[worst])
}

// The shorter way round, so +179° and −179° are 2° apart.
pub fn degrees_apart(written: Transfer, trusted: Transfer, hertz: F64) -> F64 {
  one_way = distortion(written, trusted, hertz).phase.abs()
  if one_way > 180.0 { 360.0 - one_way } else { one_way }
}
