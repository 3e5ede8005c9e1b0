// How numbers are written on the page.
import ./rules/complex { Complex }
import ./rules/notation { Notation }

// Rounds to that many significant digits, as in "0.0589", "1500" or "6.29×10⁸". There are no
// commas between thousands, since an Indonesian reader would take one for a decimal mark.
pub fn number(value: F64, digits: Int = 4) -> Text {
  if value.is_nan() { return "undefined" }
  if value < 0.0 { return "−{number(-value, digits: digits)}" }
  if not value.is_finite() { return "∞" }
  if value == 0.0 { return "0" }
  (whole, exponent) = round_to_digits(value, digits)
  if -4 <= exponent <= 5 {
    return F64.from_decimal(whole, exponent - digits + 1).without_exponent()
  }

  "{F64.from_decimal(whole, 1 - digits)}×{power_of_ten(exponent)}"
}

// A gain as the file's own line would have it. One in dB or upside down always has its unit.
pub fn gain(value: F64, notation: Notation, digits: Int = 6, with_unit: Bool = false) -> Text {
  figure = number(notation.write(value), digits: digits)
  if with_unit or notation.form != :ratio { "{figure} {notation.name}".trim() } else { figure }
}

// As C's "%e" writes it.
pub fn scientific(value: F64) -> Text {
  if not value.is_finite() { return "{value}" }
  if value < 0.0 { return "-{scientific(-value)}" }
  (whole, exponent) = if value == 0.0 { (0, 0) } else { round_to_digits(value, 7) }
  "{F64.from_decimal(whole, -6).to_fixed(6)}e{if exponent < 0 { "-" } else { "+" }}{exponent.abs().zero_pad(2)}"
}

// Returns the leading digits of a positive number, and the power of ten that the first one counts.
fn round_to_digits(value: F64, digits: Int) -> (Int, Int) {
  (all, shift) = value.decimal_digits() else panic("Only a finite number has digits.")
  count = "{all}".size
  whole = F64.from_decimal(all, digits - count).round().to_int_clamped()
  if whole == 10.pow(digits) { (whole / 10, shift + count) } else { (whole, shift + count - 1) }
}

const superscripts: List<Text> = ["⁰", "¹", "²", "³", "⁴", "⁵", "⁶", "⁷", "⁸", "⁹"]

pub fn superscript(n: Int) -> Text {
  if n < 0 { return "⁻{superscript(-n)}" }
  if n < 10 { superscripts[n] } else { superscript(n / 10) + superscripts[n % 10] }
}

pub fn power_of_ten(exponent: Int) -> Text { "10{superscript(exponent)}" }

pub fn hertz(frequency: F64) -> Text { "{number(frequency, digits: 3)} Hz" }

pub fn seconds(period: F64) -> Text { "{number(period, digits: 3)} s" }

pub fn degrees(angle: F64) -> Text { "{angle.to_fixed(0)}°" }

// Seismologists speak of anything under 1 Hz by its period.
pub fn hertz_and_period(frequency: F64) -> Text {
  if frequency < 0.995 {
    "{hertz(frequency)} ({seconds(1.0 / frequency)})"
  } else {
    hertz(frequency)
  }
}

pub fn root(at: Complex, is_pair: Bool = false) -> Text {
  if at.im == 0.0 { return number(at.re, digits: 7) }
  sign = if is_pair { "±" } else if at.im < 0.0 { "−" } else { "+" }
  "{number(at.re, digits: 7)} {sign} {number(at.im.abs(), digits: 7)}j"
}

// Writes a ratio of 1 or more as a percentage while it's small, and otherwise as a multiple.
pub fn mismatch(ratio: F64) -> Text {
  if ratio < 1.0001 { return "under 0.01%" }
  if ratio < 1.99 {
    "{number((ratio - 1.0) * 100.0, digits: 2)}%"
  } else {
    "×{number(ratio, digits: 3)}"
  }
}

pub fn signed(value: F64, places: Int) -> Text {
  digits = value.abs().to_fixed(places)
  if digits.to_float() == 0.0 { digits } else if value < 0.0 { "−{digits}" } else { "+{digits}" }
}
