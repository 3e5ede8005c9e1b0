// Splits a SAC file or a datasheet into labeled values.
import ./frequencies { Mention, Stripped }
import ./numbers { unreadable }
import ./units
import ./words { has_word }

pub type Field =
  | zeros
  | poles
  | constant
  | factor
  | frequency
  | natural_frequency  // It may be given as a period.
  | damping
  | sensitivity
  | sensor_gain
  | gain
  | input
  | output
  | name
  | unknown

pub data Row { line: Int, text: Text }

// `rows` are the lines of bare numbers that follow. `is_counted` is for SAC's "POLES 4", where the
// value is how many there are. `is_addition` is for "Pole 2: -80", which may be one of several.
// `is_header` is for a field in a SAC file's comments. `mentions` are the frequencies that have
// been taken out of the label and the value of A0 or a gain.
pub data Statement {
  line: Int,
  field: Field,
  label: Text,
  value: Text,
  is_counted: Bool = false,
  is_addition: Bool = false,
  is_header: Bool = false,
  rows: List<Row> = [],
  mentions: List<Mention> = [],
}

pub fn read_statements(text: Str) -> List<Statement> {
  claim if succeeds {
    every index, whole in text.lines() { covers(result, index + 1, content_of(whole)) }
  }

  var statements = List<Statement>()
  for index, whole in text.lines() {
    (line, content) = (index + 1, content_of(whole))
    if content.is_empty() { continue }
    if content.strip_prefix("*") is some(comment) {
      if parse_header(comment, line) is some(header) { statements.push(header) }
    } else if content[0] is not '0'..='9' | '+' | '-' | '.' | '(' | '[' | ']' {
      statements.push(parse_statement(content, line))
    } else if statements.last() is some(above) and above.field is :zeros | :poles {
      statements[statements.size - 1].rows.push(Row { line, text: content })
    } else {
      fail unreadable(line, "These numbers need a line above them that says ZEROS or POLES.")
    }
  }

  statements
}

fn content_of(line: Str) -> Str { line.cut('#').0.trim() }

// Unless it's blank or a comment, a line is a statement, or a row of a list of poles or zeros.
spec fn covers(statements: [Statement], line: Int, content: Str) -> Bool {
  content.is_empty()
    or content.starts_with("*")
    or any it in statements { it.includes(line, content) }
}

spec fn Statement.includes(self, line: Int, content: Str) -> Bool {
  Statement { ..self, rows: [] } == parse_statement(content, line)
    or (@field is :zeros | :poles and any row in @rows { row.line == line and row.text == content })
}

const header_keywords: List<Text> = [
  "name",
  "network",
  "station",
  "location",
  "channel",
  "start",
  "input",
  "input unit",
  "input units",
  "output",
  "output unit",
  "output units",
  "instgain",
  "sensitivity",
  "total sensitivity",
  "a0",
  "normalization factor",
  "frequency",
  "normalization frequency",
]

// A SAC file's comments hold its header, in which a field that isn't known is blank or "None". Any
// other comment is someone's note, even if it speaks of a gain.
fn parse_header(comment: Str, line: Int) -> Statement? {
  if not comment.has(':') { return none }
  header = parse_statement(comment.trim(), line)
  is_blank =
    header.value.is_empty() or header.value.starts_with("None") or header.value.starts_with("(")
  if is_blank or not header_keywords.has(header.keyword()) { return none }
  Statement { ..header, is_header: true }
}

fn parse_statement(content: Str, line: Int) -> Statement {
  claim result.line == line and result.rows.is_empty()

  if content.replace("=", ":").cut(':') is (label, some(value)) {
    var name = label.trim().lower_ascii()
    if list_added_to(name) is some(field) {
      return Statement { line, field, label: name, value: value.trim(), is_addition: true }
    }

    Stripped { text: bare, mentions } = frequencies.strip_label(name)
    if field_for(bare).has_frequency() { name = bare }

    // On a datasheet, a plain "sensitivity" in volts is the sensor's own, and not the total.
    is_in_volts =
      ["v/", "vs/", "v·s", "v*s", "volt"].any(unit => content.lower_ascii().contains(unit))
    if name.starts_with("sensitivity") and is_in_volts { name = "sensor {name}" }
    var field = field_for(name)

    // "Damping: see the manual" is only a remark.
    has_digit = value.bytes.any(byte => byte.is_digit())
    if field is :natural_frequency | :damping and not has_digit { field = :unknown }
    if field == :frequency and not mentions.is_empty() { field = :unknown }
    if field == :gain and is_never_a_stage(name, value) { field = :unknown }
    return Statement { line, field, label: name, value: value.trim() }.with_frequencies(mentions)
  }

  words = content.words().list()
  label = (words.first() else "").lower_ascii()
  field = if label is "zeros" | "poles" | "constant" | "a0" { field_for(label) } else { :unknown }
  Statement {
    line,
    field,
    label,
    value: content[label.size..].trim(),
    is_counted: field is :zeros | :poles,
  }.with_frequencies([])
}

fn Field.has_frequency(self) -> Bool { self is :factor | :sensitivity | :sensor_gain | :gain }

fn Statement.with_frequencies(take self, in_label: [Mention]) -> Statement {
  claim result.line == @line and result.rows == @rows

  if not @field.has_frequency() { return self }
  rest = frequencies.strip_value(Stripped { text: @label, mentions: in_label }, @value)
  Statement { ..self, value: rest.text, mentions: rest.mentions }
}

// Knows labels such as "pole", "zero 2 (hz)" and "p3". A bare "z" is more often a component.
fn list_added_to(label: Str) -> Field? {
  keyword = label.cut('(').0.trim()
  for (word, letter, field) in [("pole", "p", Field.poles), ("zero", "z", Field.zeros)] {
    number = keyword.strip_prefix(word) else keyword.strip_prefix(letter) else continue
    if keyword == word or number.trim().parse_digits(10) is not none { return field }
  }

  none
}

fn field_for(label: Str) -> Field {
  // A label that speaks of poles is never taken for something else, such as A0 or a gain.
  claim if label.cut('(').0.trim().contains("pole") { result is :poles | :unknown }

  keyword = label.cut('(').0.trim()
  if keyword.contains("pole") {
    return if keyword.starts_with("poles") { :poles } else { :unknown }
  }

  match keyword {
    "constant" => :constant
    "a0" | "k" => :factor
    "frequency" => :frequency
    "natural frequency" | "natural period" => :natural_frequency
    "damping" => :damping
    "instgain" => :sensor_gain
    "sensitivity" => :sensitivity
    "input" | "input unit" | "input units" => :input
    "output" | "output unit" | "output units" => :output
    "name" | "network" | "station" | "location" | "channel" | "start" => :name
    else => field_for_phrase(label)
  }
}

fn field_for_phrase(label: Str) -> Field {
  if label.starts_with("zeros") or label.starts_with("zeroes") { return :zeros }
  if label.contains("freq") {
    return if label.contains("normali") { :frequency } else { :unknown }
  }

  if label.contains("normali") {
    return if label.contains("period") { :unknown } else { :factor }
  }

  is_gain = has_word(label, "gain")
    or ["sensitivity", "generator", "bit weight"].any(word => label.contains(word))
  if not is_gain { return :unknown }
  if label.starts_with("total") or label.starts_with("overall") { :sensitivity } else { :gain }
}

// Such as a cross-axis sensitivity in dB, or a sensitivity against another sensor's.
fn is_never_a_stage(label: Str, value: Str) -> Bool {
  (label.contains("sensitivity") and has_word("{label} {value}".lower_ascii(), "db"))
    or (label.contains("gain") and not has_word(label, "gain"))
}

// The label without what's in its parentheses.
pub fn Statement.keyword(self) -> Str { @label.cut('(').0.trim() }

pub fn Statement.frequency(self) -> F64? { frequencies.read(@mentions, @line) }

// A gain's unit follows its number, or else is in its label.
pub fn Statement.number_and_unit(self) -> (Text, Text) {
  spaced = @value.replace("\t", " ")
  (number, rest) = spaced.trim().cut(' ')
  (number, rest else @label.cut('(').1 else "")
}

// Whether it's a SAC header's way of saying that the channel doesn't record ground motion.
pub fn Statement.names_other_input(self) -> Bool {
  @is_header and match @field {
    :input => units.is_other_input(@value)
    :sensitivity => units.is_other_input(@number_and_unit().1)
    else => false
  }
}

pub fn Statement.is_list(self) -> Bool { @field is :zeros | :poles }

pub fn Statement.is_calibration(self) -> Bool { @field is :natural_frequency | :damping }

// A line that isn't understood could be a pole in a form that nobody thought of.
pub fn Statement.may_hide_pole(self) -> Bool {
  if @field != :unknown { return false }
  text = "{@label} {@value}".lower_ascii()
  is_paperwork = ["serial", "model", "date"].any(word => text.starts_with(word))
  text.contains("pole") or (text.bytes.any(byte => byte.is_digit()) and not is_paperwork)
}
