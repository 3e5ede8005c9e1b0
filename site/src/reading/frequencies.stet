// Finds the frequencies on a line that gives A0 or a gain, wherever they're written.
import ./numbers { unreadable }
import ./words { before_word }

// `unclear` is for a range, a frequency in another unit, or one that may be of something else, as
// in "4.5 Hz geophone".
pub type Mention = hertz(number: Text) | unclear

// A label or a value without its frequencies, and the frequencies that have been found.
pub data Stripped { text: Text, mentions: List<Mention> = [] }

pub fn strip_label(label: Str) -> Stripped { strip(label, is_label: true) }

// The result has all of the line's frequencies, including its label's.
pub fn strip_value(label: Stripped, value: Str) -> Stripped {
  rest = strip(value)
  var mentions = label.mentions + rest.mentions

  // Anything else that follows "at" is taken for a frequency too, so that it's read or refused.
  (text, in_value) = cut_at(rest.text)
  if in_value is some(number) { mentions.push(:hertz(number)) }

  // In a label, words after "at" are let pass if the line has a frequency already.
  if cut_at(label.text).1 is some(number)
      and (mentions.is_empty() or numbers.parse_real(number) is not none) {
    mentions.push(:hertz(number))
  }

  Stripped { text, mentions }
}

pub fn is_in(text: Str) -> Bool {
  not strip(text).mentions.is_empty()
    or (cut_at(text).1 is some(rest) and numbers.parse_real(rest) is not none)
}

// Splits "1500 V/m/s at 1" before what may be a frequency with no unit.
fn cut_at(text: Str) -> (Str, Str?) {
  if text.has('@') { text.cut('@') } else { text.cut_text(" at ") }
}

const separators = ascii_set(" \t,;")

fn strip(written: Str, is_label: Bool = false) -> Stripped {
  text = written.replace("at DC", "at 0 Hz").replace("at dc", "at 0 Hz")
  var kept = "", mentions = List<Mention>(), rest = text[..]
  while first_frequency(rest) is some(found) {
    mentions.push(found.mention(is_label))
    kept.add("{found.before_phrase().trim_end_chars(separators)} ")
    rest = found.after
  }

  if mentions.is_empty() { return Stripped { text: written } }
  Stripped { text: close_gaps(kept + rest), mentions }
}

// Each frequency has left a space. So "gain (at 5 Hz)" is now "gain ( )", whose brackets would be
// taken for its unit, and "gain (5 Hz, V/g)" is "gain ( , V/g)".
fn close_gaps(text: Str) -> Text {
  text.replace("( )", "").replace("[ ]", "").replace("( ,", "(").trim_chars(separators)
}

// A number and the word that follows it, in lower case, with the text on either side of them.
data Figure { before: Str, number: Text, unit: Text, after: Str }

const number_start = ascii_set("0123456789+-.")
const numeral = ascii_set("0123456789+-.,eE")

fn first_frequency(text: Str) -> Figure? {
  var end = 0
  while text[end..].bytes.find_in(number_start) is some(offset) {
    start = end + offset
    end = text.bytes.skip(start, numeral)
    figure = Figure.at(text, start, end)
    if figure.is_frequency() { return figure }
  }

  none
}

// A comma at the end of the digits isn't part of the number.
fn Figure.at(text: Str, start: Size, end: Size) -> Figure {
  number = text[start..end].trim_end_chars(separators)
  (unit, after) = cut_unit(text[start + number.size..])
  Figure { before: text[..start], number: number.lower_ascii(), unit: unit.lower_ascii(), after }
}

// Cuts a word such as "Hz", "µHz" or "rad/s" from the front of a text.
fn cut_unit(text: Str) -> (Str, Str) {
  rest = text.trim_start()
  end = rest.bytes.find_where(byte => not byte.is_letter() and byte != '/' and byte < 128)
    else rest.size
  (rest[..end], rest[end..].trim_start())
}

fn Figure.is_frequency(self) -> Bool {
  // This is the 0 of "A0".
  if @number == "0" and @before.bytes.last() is some('a' | 'A') { return false }
  if ["hz", "hertz", "cps", "rad"].any(word => @unit.contains(word)) { return true }
  is_bare = @unit == "" and @after.get(0) is some(')' | ']' | ',')
  (is_bare or @unit is "s" | "sec" | "second" | "seconds") and @before_at() is not none
}

// What comes before the "at" that brings the number in, if one does.
fn Figure.before_at(self) -> Str? {
  @before.trim_end().strip_suffix("@")
    else before_word(@before, "at")
    else before_word(@before, "at frequency")
    else before_word(@before, "at a frequency of")
}

// The words that bring a frequency in are taken out with it.
fn Figure.before_phrase(self) -> Str {
  @before_at() else before_word(@before, "frequency") else @before
}

fn Figure.mention(self, is_label: Bool) -> Mention {
  is_followed = @after.get(0)?.is_letter() == true
    and not @after.first_bytes(3).bytes.equals_no_case_ascii("at ")
  stands_alone = not is_followed and (not is_label or ends_a_phrase(@before_phrase()))
  is_clear = @unit is "" | "hz" | "hertz" and (@before_at() is not none or stands_alone)
  if is_clear { :hertz(@number) } else { :unclear }
}

const phrase_ends: List<Text> = [
  "(", "[", ")", "]", ",", "a0", "k", "factor", "gain", "sensitivity", "constant",
]

// Unlike "gain above", a label that ends in one of these leaves a frequency's meaning alone.
fn ends_a_phrase(label: Str) -> Bool { phrase_ends.any(end => label.trim_end().ends_with(end)) }

// The one frequency that a line gives, if it gives any.
pub fn read(mentions: [Mention], line: Int) -> F64? {
  all = mentions.map(mention => {
    :hertz(number) = mention else fail unreadable(
      line,
      "Give this line's frequency as one number of Hz, as in “at 5 Hz”, or leave it out.",
    )

    numbers.read_frequency(number, line)
  })

  if all.any(hertz => hertz != all[0]) {
    fail unreadable(line, "This line gives two different frequencies.")
  }

  all.first()
}
