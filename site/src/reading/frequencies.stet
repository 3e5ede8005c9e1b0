// Finds the frequencies on a line that gives A0 or a gain, wherever they're written.
import ./numbers { unreadable }

// `unclear` is for a range, a frequency in another unit, or one that may be of something else, as
// in "4.5 Hz geophone".
pub type Mention = hertz(number: Text) | unclear

const number_start = ascii_set("0123456789+-.")
const numeral = ascii_set("0123456789+-.,e")
const separators = ascii_set(" \t,;")
const letters = ascii_set_where(c => c is 'a'..='z')

// Returns a label or a value without its frequencies, and those frequencies.
pub fn take_out(written: Str, is_label: Bool = false) -> (Text, List<Mention>) {
  text = written.replace("at DC", "at 0 Hz").replace("at dc", "at 0 Hz")
  lower = text.lower_ascii()
  var rest = "", mentions = List<Mention>(), kept = 0, at = 0
  while lower[at..].bytes.find_in(number_start) is some(offset) {
    start = at + offset
    at = lower.bytes.skip(start, numeral)
    (before, number) = (lower[kept..start], lower[start..at].trim_end_chars(separators))
    (unit, after) = cut_unit(lower[start + number.size..])
    lead = before_at(before)
    if not is_frequency(before, number, unit, after) { continue }
    own = lead else before_word(before, "frequency") else before
    is_followed = letters.has(after.get(0) else ' ') and not after.starts_with("at ")
    stands_alone = not is_followed and (not is_label or ends_a_phrase(own))
    is_clear = unit is "" | "hz" | "hertz" and (lead is not none or stands_alone)
    mentions.push(if is_clear { :hertz(number) } else { :unclear })
    rest.add("{text[kept..kept + own.size].trim_end_chars(separators)} ")
    kept = text.size - after.size
    at = kept
  }

  if mentions.is_empty() { return (written, []) }
  rest.add(text[kept..])
  (rest.replace("( )", "").replace("[ ]", "").replace("( ,", "(").trim_chars(separators), mentions)
}

// Cuts a word such as "hz", "µhz" or "rad/s" from the front of a text.
fn cut_unit(text: Str) -> (Str, Str) {
  rest = text.trim_start()
  end = rest.bytes.find_where(byte => not letters.has(byte) and byte != '/' and byte < 128)
    else rest.size
  (rest[..end], rest[end..].trim_start())
}

fn is_frequency(before: Str, number: Str, unit: Str, after: Str) -> Bool {
  // This is the 0 of "A0".
  if before.ends_with("a") and number == "0" { return false }
  if ["hz", "hertz", "cps", "rad"].any(word => unit.contains(word)) { return true }
  is_bare = unit == "" and after.get(0) is some(')' | ']' | ',')
  (is_bare or unit is "s" | "sec" | "second" | "seconds") and before_at(before) is not none
}

// What comes before the word that brings in a frequency, if the text ends with one.
fn before_at(text: Str) -> Str? {
  text.trim_end().strip_suffix("@")
    else before_word(text, "at")
    else before_word(text, "at frequency")
    else before_word(text, "at a frequency of")
}

fn before_word(text: Str, word: Str) -> Str? {
  rest = try text.trim_end().strip_suffix(word)
  if letters.has(rest.bytes.last() else ' ') { none } else { rest }
}

const phrase_ends: List<Text> = [
  "(", "[", ")", "]", ",", "a0", "k", "factor", "gain", "sensitivity", "constant",
]

// Unlike "gain above", a label that ends in one of these leaves a frequency's meaning alone.
fn ends_a_phrase(label: Str) -> Bool { phrase_ends.any(end => label.trim_end().ends_with(end)) }

// Splits "1500 V/m/s at 1" before what may be a frequency with no unit.
pub fn cut_at(text: Str) -> (Str, Str?) {
  if text.has('@') { text.cut('@') } else { text.cut_text(" at ") }
}

pub fn is_in(text: Str) -> Bool {
  not take_out(text).1.is_empty()
    or (cut_at(text).1 is some(rest) and numbers.parse_real(rest) is not none)
}

// The one frequency that a line gives, if it gives any.
pub fn read(mentions: [Mention], line: Int) -> F64? {
  all = mentions.map(mention => {
    :hertz(number) = mention else fail unreadable(
      line,
      "Give this line's frequency as one number of Hz, as in “at 5 Hz”, or leave it out.",
    )

    numbers.read_frequency(number, line)
  })

  if all.any(hertz => hertz != all[0]) {
    fail unreadable(line, "This line gives two different frequencies.")
  }

  all.first()
}
