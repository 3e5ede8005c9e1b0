// Writes a SAC poles-and-zeros file, which is always in radians per second.
import ./figures { scientific }
import ./rules/complex { Complex }
import ./rules/description { Description }
import ./rules/transfer { Motion }

table unit_name(motion: Motion) -> Str {
  :displacement => "M"
  :velocity     => "M/S"
  :acceleration => "M/S**2"
}

pub fn write(file: Description, motion: Motion, remarks: [Text]) -> Text {
  transfer = file.transfer().converted(motion)
  comments = (remarks + header(file, motion)).map(comment => "* {comment}")
  lines = comments + listing("ZEROS", transfer.zeros) + listing("POLES", transfer.poles)
  "{lines.join("\n")}\nCONSTANT {scientific(transfer.scale)}\n"
}

fn header(file: Description, motion: Motion) -> List<Text> {
  var lines: List<Text> = [
    "NAME        : {file.name}",
    "INPUT UNIT  : {unit_name(motion)}",
    "OUTPUT UNIT : {file.output.upper_ascii()}",
    "A0          : {scientific(file.factor_in_use() * file.shape().scale)}",
    "FREQUENCY   : {scientific(file.reference_frequency())} Hz",
  ]

  if file.expected_constant() is some(constant) {
    sensitivity = constant / file.factor_in_use()
    lines.push("SENSITIVITY : {scientific(sensitivity)} ({unit_name(file.gain_motion)})")
  }

  lines
}

// SAC lets those at the origin go unlisted, but they're the ones that people need to count.
fn listing(keyword: Str, roots: [Complex]) -> List<Text> {
  ordered = roots.sorted_by(root => not root.is_origin())
  rows =
    ordered.map(root => " {scientific(root.re).pad_start(14)} {scientific(root.im).pad_start(14)}")
  ["{keyword} {roots.size}"] + rows
}
