// Real and complex numbers, as files and datasheets write them.
import ../rules/complex { Complex }

// Why a file can't be read, in words for the person who pasted it.
pub data Unreadable { line: Int, message: Text }

pub fn unreadable(line: Int, message: Str) -> Unreadable { Unreadable { line, message } }

// The most poles, zeros or gains in a channel. Real ones have under 30, and a list of thousands
// would freeze the page, and again after each reload.
pub const max_count = 100

pub fn too_many() -> Unreadable {
  unreadable(1, "A channel can have at most {max_count} each of poles, zeros and gains.")
}

// Fortran programs write an exponent with a D.
pub fn parse_real(text: Str) -> F64? { text.trim().lower_ascii().replace("d", "e").to_float() }

pub fn read_real(text: Str, line: Int) -> F64 {
  refuse_decimal_comma(text, line)
  parse_real(text)
    else fail unreadable(line, "Expected a number, but found “{text.first_bytes(40)}”.")
}

// "1,500" is one and a half in Indonesian, and fifteen hundred in English, so neither is guessed.
fn refuse_decimal_comma(text: Str, line: Int) {
  for i in 2..text.size {
    if text[i - 2].is_digit() and text[i - 1] == ',' and text[i].is_digit() {
      fail unreadable(
        line,
        "A comma between digits could mean two things. Use a point for decimals, and a space after a comma that separates numbers.",
      )
    }
  }
}

// Reads a list such as "0, -1.5 2, -3 ± 4j, (-5+6i)".
pub fn read_roots(text: Str, line: Int) -> List<Complex> {
  refuse_decimal_comma(text, line)
  var roots = List<Complex>()
  list = text.replace(";", ",").replace("[", "").replace("]", "")
  for item in list.split(',') {
    if item.is_blank() { continue }
    found = parse_root(item.trim()) else fail unreadable(
      line,
      "“{item.trim().first_bytes(40)}” isn't a complex number. Write one as “-1.5 2” or “-1.5 + 2j”.",
    )

    roots.append(found)
  }

  roots
}

// Returns two numbers for one that's written with ±.
fn parse_root(item: Str) -> List<Complex>? {
  text = item.strip_prefix("(")?.strip_suffix(")") else item
  if text.words().list() is [first, second]
      and parse_real(first) is some(re)
      and parse_real(second) is some(im) {
    return [Complex(re, im)]
  }

  var joined = text.words().list().join(" ").replace("+/-", "±").replace("i", "j")
  for mark in ["+", "-", "±", "j"] {
    joined = joined.replace(" {mark}", mark).replace("{mark} ", mark)
  }

  body = joined.strip_suffix("j") else return [Complex(try parse_real(joined), 0.0)]
  if body.cut_text("±") is (real, some(imaginary)) {
    return complex.pair(try parse_real(real), try parse_real(imaginary))
  }

  for i in 1..body.size {
    if body[i] is '+' | '-' and parse_real(body[..i]) is some(re) {
      return [Complex(re, try parse_real(body[i..]))]
    }
  }

  [Complex(0.0, try parse_real(body))]
}

pub fn read_frequency(text: Str, line: Int) -> F64 {
  hertz = read_real(text.lower_ascii().replace("hz", ""), line)
  if hertz < 0.0 { fail unreadable(line, "A frequency can't be negative.") }

  // Accelerometers are often normalized at 0 Hz, where a zero at the origin would give no answer.
  max(hertz, nearly_zero_hertz)
}

const nearly_zero_hertz = 1e-6
