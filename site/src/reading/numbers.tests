test "a complex number can be written in several ways" {
  text = each("-1.5 -0.02", "-1.5e+00\t-2.0D-02", "-1.5-2e-2j", "-15e-1 - 0.02i", "[(-1.5-0.02j)]")
  expect read_roots(text, 1) == [Complex(-1.5, -0.02)]
}

expect read_roots("0; -3, 2j", 1) == [Complex(0.0, 0.0), Complex(-3.0, 0.0), Complex(0.0, 2.0)]
expect read_roots(each("-3 ± 4j", "-3+/-4i"), 1) == [Complex(-3.0, 4.0), Complex(-3.0, -4.0)]

test "what could be misread is refused" {
  text = each("-0,037 0,037", "(-1, 2)", "1 2 3", "1e999", "nan", "1 + j", "-1 ± 2", "é")
  expect read_roots(text, 7) fails Unreadable { line: 7, .. }
}
