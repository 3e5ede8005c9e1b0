expect number(1500.0) == "1500" and number(-0.058912) == "−0.05891" and number(-0.0) == "0"
expect number(629145000.0, digits: 3) == "6.29×10⁸" and number(2e-12) == "2×10⁻¹²"
expect number(9.99996) == "10" and number(999999.0) == "1×10⁶"
expect number(F64.infinity()) == "∞" and number(F64.nan()) == "undefined"
expect hertz_and_period(0.05) == "0.05 Hz (20 s)" and hertz_and_period(5.0) == "5 Hz"
expect root(Complex(-1.5, -2.0)) == "−1.5 − 2j"
expect [1.00001, 1.0123, 1.5, 248.05].map(mismatch) == ["under 0.01%", "1.2%", "50%", "×248"]
expect [0.798, -0.798, -0.001].map(it => signed(it, 2)) == ["+0.80", "−0.80", "0.00"]

test "any number can be written" (value: F64) { expect number(value) != "" }

test "a mismatch reads back as what it was, to two digits" (steps: u16) {
  // From about 0.001% to ×30000.
  excess = 10.0.pow(F64(steps % 950) / 100.0 - 4.995)
  text = mismatch(1.0 + excess)
  expect (text == "under 0.01%") == (excess < 1e-4)
  if text.strip_prefix("×") is some(times) {
    expect times.to_float()?.is_near(1.0 + excess, 0.005 * (1.0 + excess)) == true
  } else if excess >= 1e-4 {
    expect text.strip_suffix("%")?.to_float()?.is_near(100.0 * excess, 5.0 * excess) == true
  }
}
