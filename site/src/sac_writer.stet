// Writes a SAC poles-and-zeros file, which is always in radians per second.
import ./figures { scientific }
import ./rules/complex { Complex }
import ./rules/description { Description }
import ./rules/doubts
import ./rules/transfer { Motion }

table unit_name(motion: Motion) -> Str {
  :displacement => "M"
  :velocity     => "M/S"
  :acceleration => "M/S**2"
}

const origin_row = "   0.000000e+00   0.000000e+00\n"

pub fn write(file: Description, motion: Motion, remarks: [Text]) -> Text {
  spec own = file.transfer()
  spec top = comments(remarks, header(file, motion))
  spec rest = rows(own.zeros)
    + "POLES {file.poles.size}\n"
    + rows(own.poles)
    + "CONSTANT {scientific(own.scale)}\n"

  // A velocity response's two files differ, below their comments, by just one zero at the origin.
  claim if motion == file.motion { result == top + "ZEROS {file.zeros.size}\n" + rest }
  claim if file.motion == :velocity and motion == :displacement {
    result == top + "ZEROS {file.zeros.size + 1}\n" + "   0.000000e+00   0.000000e+00\n" + rest
  }

  written = file.transfer()
  transfer = written.converted(motion)
  proof one_more_row(written.zeros, transfer.zeros)
  comments(remarks, header(file, motion))
    + listing("ZEROS", transfer.zeros)
    + listing("POLES", transfer.poles)
    + "CONSTANT {scientific(transfer.scale)}\n"
}

// Some of these words come from the pasted file, where a line break could smuggle in a zero.
fn comments(remarks: [Text], fields: [Text]) -> Text {
  claim is_all_comments(result)
  claim result == (remarks + fields).flat_map(comment => "* {on_one_line(comment)}\n".bytes)

  var text = ""
  for comment in remarks + fields { text.add("* {on_one_line(comment)}\n") }

  text
}

spec fn is_all_comments(text: [u8]) -> Bool {
  (text.is_empty() or (text[0] == '*' and text[text.size - 1] == '\n'))
    and not text.has('\r')
    and every i in 1..text.size { text[i - 1] != '\n' or text[i] == '*' }
}

fn on_one_line(text: Str) -> Text {
  claim not result.bytes.has('\n') and not result.bytes.has('\r')

  text.replace("\n", " ").replace("\r", " ")
}

fn header(file: Description, motion: Motion) -> List<Text> {
  // Under the header's own label, a doubtful guess would be read back as a fact, and be cleared.
  label = if doubts.frequency_doubt(file) is none { "FREQUENCY  " } else { "GUESSED FREQUENCY" }
  var lines: List<Text> = [
    "NAME        : {file.name}",
    "INPUT UNIT  : {unit_name(motion)}",
    "OUTPUT UNIT : {file.output.upper_ascii()}",
    "A0          : {scientific(file.factor_in_use() * file.shape().scale)}",
    "{label} : {scientific(file.reference_frequency())} Hz",
  ]

  if file.expected_constant() is some(constant) {
    sensitivity = constant / file.factor_in_use()
    lines.push("SENSITIVITY : {scientific(sensitivity)} ({unit_name(file.gain_motion)})")
  }

  lines
}

// SAC lets those at the origin go unlisted, but they're the ones that people need to count.
fn listing(keyword: Str, roots: [Complex]) -> Text {
  claim result == "{keyword} {roots.size}\n" + rows(roots)

  var others = ""
  for root in roots.filter(root => not root.is_origin()) { others.add(row(root)) }
  "{keyword} {roots.size}\n{origin_row.repeat(roots.count(root => root.is_origin()))}{others}"
}

spec fn rows(roots: [Complex]) -> [u8] {
  origin_row.repeat(roots.count(root => root.is_origin()))
    + roots.filter(root => not root.is_origin()).flat_map(root => row(root).bytes)
}

proof fn one_more_row(before: [Complex], after: [Complex]) {
  claim if identical(after, before + [Complex { re: 0.0, im: 0.0 }]) {
    rows(after) == origin_row + rows(before)
  }

  repeats_in_front(origin_row.bytes, before.count(root => root.is_origin()))
}

proof fn repeats_in_front(part: [u8], count: Int) {
  require count >= 0
  claim part.repeat(count + 1) == part + part.repeat(count)

  if count > 0 { repeats_in_front(part, count - 1) }
}

fn row(root: Complex) -> Text {
  " {scientific(root.re).pad_start(14)} {scientific(root.im).pad_start(14)}\n"
}
