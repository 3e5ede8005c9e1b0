// Splits a SAC file or a datasheet into labeled values.
import ./frequencies { Mention, Stripped }
import ./labels { Field }
import ./numbers { unreadable }
import ./units
import ./words { has_word }

pub data Row { line: Int, text: Text }

pub data Statement {
  line: Int,
  field: Field,
  label: Text,
  value: Text,
  // It's like SAC's "POLES 4", where the value is how many there are.
  is_counted: Bool = false,
  // It's like "Pole 2: -80", which may be one of several.
  is_addition: Bool = false,
  // It's a field in a SAC file's comments.
  is_header: Bool = false,
  // Its label begins with "sensitivity", and the line speaks of volts.
  is_in_volts: Bool = false,
  // The lines of bare numbers that follow.
  rows: List<Row> = [],
  // The frequencies that have been taken out of the label and the value of A0 or a gain.
  mentions: List<Mention> = [],
}

pub fn read_statements(text: Str) -> List<Statement> {
  claim if succeeds {
    every index, whole in text.lines() { covers(result, index + 1, content_of(whole)) }
  }

  var statements = List<Statement>()
  for index, whole in text.lines() {
    (line, content) = (index + 1, content_of(whole))
    if content.is_empty() { continue }
    if content.strip_prefix("*") is some(comment) {
      if parse_header(comment, line) is some(header) { statements.push(header) }
    } else if content[0] is not '0'..='9' | '+' | '-' | '.' | '(' | '[' | ']' {
      statements.push(parse_statement(content, line))
    } else if statements.last() is some(above) and above.field is :zeros | :poles {
      statements[statements.size - 1].rows.push(Row { line, text: content })
    } else {
      fail unreadable(line, "These numbers need a line above them that says ZEROS or POLES.")
    }
  }

  statements
}

fn content_of(line: Str) -> Str { line.cut('#').0.trim() }

// Unless it's blank or a comment, a line is a statement, or a row of a list of poles or zeros.
spec fn covers(statements: [Statement], line: Int, content: Str) -> Bool {
  content.is_empty()
    or content.starts_with("*")
    or any it in statements { it.includes(line, content) }
}

spec fn Statement.includes(self, line: Int, content: Str) -> Bool {
  Statement { ..self, rows: [] } == parse_statement(content, line)
    or (@field is :zeros | :poles and any row in @rows { row.line == line and row.text == content })
}

const header_keywords: List<Text> = [
  "name",
  "network",
  "station",
  "location",
  "channel",
  "start",
  "input",
  "input unit",
  "input units",
  "output",
  "output unit",
  "output units",
  "instgain",
  "sensitivity",
  "total sensitivity",
  "a0",
  "normalization factor",
  "frequency",
  "normalization frequency",
]

// A SAC file's comments hold its header, in which a field that isn't known is blank or "None". Any
// other comment is someone's note, even if it speaks of a gain, or of a sensitivity in volts.
fn parse_header(comment: Str, line: Int) -> Statement? {
  if not comment.has(':') { return none }
  header = parse_statement(comment.trim(), line)
  is_blank =
    header.value.is_empty() or header.value.starts_with("None") or header.value.starts_with("(")
  if is_blank or header.is_in_volts or not header_keywords.has(header.keyword()) { return none }
  Statement { ..header, is_header: true }
}

fn parse_statement(content: Str, line: Int) -> Statement {
  claim result.line == line and result.rows.is_empty()

  if content.replace("=", ":").cut(':') is (label, some(value)) {
    parse_labeled(label.trim().lower_ascii(), value.trim(), line)
  } else {
    parse_unlabeled(content, line)
  }
}

fn parse_labeled(written: Str, value: Str, line: Int) -> Statement {
  claim result.line == line and result.rows.is_empty()

  if labels.list_added_to(written) is some(field) {
    return Statement { line, field, label: written, value, is_addition: true }
  }

  label = read_label(written)
  is_in_volts = label.text.starts_with("sensitivity") and [written, value].any(speaks_of_volts)
  named = labels.field_for(label.text, is_in_volts: is_in_volts)
  field = if is_lookalike(named, label, value) { :unknown } else { named }
  Stripped { text, mentions } = read_value(field, label, value)
  Statement { line, field, label: label.text, value: text, is_in_volts, mentions }
}

// SAC's own lines have no colon, as in "POLES 4".
fn parse_unlabeled(content: Str, line: Int) -> Statement {
  claim result.line == line and result.rows.is_empty()

  end = content.bytes.find_where(byte => byte.is_space()) else content.size
  (label, value) = (content[..end].lower_ascii(), content[end..].trim())
  if label is not "zeros" | "poles" | "constant" | "a0" {
    return Statement { line, field: :unknown, label, value }
  }

  field = labels.field_for(label)
  Stripped { text, mentions } = read_value(field, Stripped { text: label }, value)
  Statement { line, field, label, value: text, is_counted: field is :zeros | :poles, mentions }
}

// Only A0 and the gains are quoted at a frequency. In any other label, such as "poles (0.1 Hz)",
// one is left where it is.
fn read_label(written: Str) -> Stripped {
  label = frequencies.strip_label(written)
  if label.mentions.is_empty() or labels.field_for(label.text).has_frequency() { return label }
  Stripped { ..label, text: written }
}

fn read_value(field: Field, label: Stripped, value: Str) -> Stripped {
  if field.has_frequency() {
    frequencies.strip_value(label, value)
  } else {
    Stripped { text: value }
  }
}

fn speaks_of_volts(text: Str) -> Bool {
  lower = text.lower_ascii()
  ["v/", "vs/", "v·s", "v*s", "volt"].any(unit => lower.contains(unit))
}

// Whether a line has this field's label, but plainly doesn't give that field.
fn is_lookalike(field: Field, label: Stripped, value: Str) -> Bool {
  match field {
    // "Damping: see the manual" is only a remark.
    :natural_frequency | :damping => not value.bytes.any(byte => byte.is_digit())
    // "Normalization factor (freq. 5 Hz)" could be A0, or its frequency.
    :frequency => not label.mentions.is_empty()
    :gain => is_never_a_stage(label.text, value)
    else => false
  }
}

// Such as a cross-axis sensitivity in dB, or a sensitivity against another sensor's.
fn is_never_a_stage(label: Str, value: Str) -> Bool {
  (label.contains("sensitivity") and has_word("{label} {value}".lower_ascii(), "db"))
    or (label.contains("gain") and not has_word(label, "gain"))
}

pub fn Statement.keyword(self) -> Str { labels.keyword_of(@label) }

// What the page calls this line. A sensitivity in volts is the sensor's, and is named as such.
pub fn Statement.full_label(self) -> Text {
  if @is_in_volts { "sensor {@label}" } else { @label }
}

pub fn Statement.frequency(self) -> F64? { frequencies.read(@mentions, @line) }

// A gain's unit follows its number, or else is in its label.
pub fn Statement.number_and_unit(self) -> (Text, Text) {
  spaced = @value.replace("\t", " ")
  (number, rest) = spaced.trim().cut(' ')
  (number, rest else @label.cut('(').1 else "")
}

// Whether it's a SAC header's way of saying that the channel doesn't record ground motion.
pub fn Statement.names_other_input(self) -> Bool {
  @is_header and match @field {
    :input => units.is_other_input(@value)
    :sensitivity => units.is_other_input(@number_and_unit().1)
    else => false
  }
}

pub fn Statement.is_list(self) -> Bool { @field is :zeros | :poles }

pub fn Statement.is_calibration(self) -> Bool { @field is :natural_frequency | :damping }

// A line that isn't understood could be a pole in a form that nobody thought of.
pub fn Statement.may_hide_pole(self) -> Bool {
  if @field != :unknown { return false }
  text = "{@label} {@value}".lower_ascii()
  is_paperwork = ["serial", "model", "date"].any(word => text.starts_with(word))
  text.contains("pole") or (text.bytes.any(byte => byte.is_digit()) and not is_paperwork)
}
