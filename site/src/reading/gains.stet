// Reads the gains of a SAC file or a sheet: its stages, its total and a SAC header's INSTGAIN.
import ../rules/description { Description, Gain }
import ../rules/transfer { Motion }
import ./channels { find, is_sac }
import ./labels { keyword_of }
import ./numbers { unreadable }
import ./statements { Statement }
import ./units { Quantity, Span }

// What a line's label says that it is, whatever its unit says.
type Label = instgain | sensor | generator | other

data GainLine { statement: read Statement, label: Label, quantity: Quantity }

fn GainLine.span(self) -> Span { @quantity.span }

fn GainLine.has_motion(self) -> Bool { @span().motion() is not none }

fn GainLine.names_sensor(self) -> Bool { @label != :other }

// Unlike in `names_sensor`, "generator" isn't enough. Nothing calls for that difference, but ending
// it would change answers, so it's among the README's limits.
fn GainLine.replaces_instgain(self) -> Bool { @has_motion() or @label == :sensor }

fn GainLine.gain(self) -> Gain {
  label: Text = if @label == :instgain {
    "sensor gain"
  } else {
    keyword_of(@statement.full_label())
  }

  Gain { label, value: @quantity.value, notation: @quantity.notation }
}

// `parts` has the stages and any INSTGAIN, in the order of their lines.
data TypedGains { parts: List<GainLine>, total: Quantity? = none, total_frequency: F64? = none }

// Returns the motion that the gains are quoted for, if they say.
pub fn set_gains(edit file: Description, channel: [Statement]) -> Motion? {
  typed = read_gains(channel)
  chain = choose_chain(typed.parts)
  if typed.total is some(total) {
    (file.sensitivity, file.sensitivity_notation) = (total.value, total.notation)
    file.sensitivity_frequency = typed.total_frequency
  }

  if ends_in_volts(channel, typed.total, chain) { file.output = "V" }
  set_gain_frequency(edit file, typed.parts, chain)
  set_chain(edit file, typed.parts, chain)

  motions = typed.motions()
  file.has_mixed_labels = motions.any(motion => motion != motions[0])
  motions.first()
}

// The stages are read first, so a text with several mistakes is refused for one of theirs.
fn read_gains(channel: [Statement]) -> TypedGains {
  var typed = TypedGains { parts: [] }
  for it in channel {
    if it.field == :gain { typed.parts.push(read_part(it)) }
  }

  refuse_second(typed.parts.filter(it => it.has_motion()), "per ground motion")
  refuse_second(typed.parts.filter(it => it.span() == :volts_to_counts), "between volts and counts")
  for it in channel {
    if it.field == :sensor_gain { typed.parts.push(read_part(it)) }
    if it.field == :sensitivity {
      (typed.total, typed.total_frequency) = (read_quantity(it), it.frequency())
    }
  }

  typed.parts.sort_by(it => it.statement.line)
  typed
}

fn read_part(it: Statement) -> GainLine {
  GainLine { statement: it, label: label_of(it), quantity: read_quantity(it) }
}

fn label_of(it: Statement) -> Label {
  if it.field == :sensor_gain { return :instgain }
  if it.is_in_volts or it.label.contains("sensor") { return :sensor }
  if it.label.contains("generator") { :generator } else { :other }
}

fn read_quantity(it: Statement) -> Quantity {
  (number, unit) = it.number_and_unit()
  units.convert_gain(numbers.read_real(number, it.line), unit) else fail unreadable(
    it.line,
    "“{unit.trim()}” isn't a unit that this page knows. Try V/(m/s), V/g or counts/V.",
  )
}

// A chain has one sensor and one digitizer, so a second gain for either is a total or a repeat.
fn refuse_second(alike: [GainLine], kind: Str) {
  [first, second, ..] = alike else return
  fail unreadable(
    second.statement.line,
    "Lines {first.statement.line} and {second.statement.line} both give a gain {kind}, and only one stage can have that. Put a # before one of them. A total is written as in “Total sensitivity: 6e8 counts/(m/s)”.",
  )
}

// The total's comes first, since it's the one that's used if they differ.
fn TypedGains.motions(self) -> List<Motion> {
  of_parts = @parts.filter_map(it => it.span().motion())
  if @total?.span.motion() is some(motion) { [motion] + of_parts } else { of_parts }
}

// INSTGAIN joins the chain once other stages have been typed, unless one of them takes its place.
fn choose_chain(parts: [GainLine]) -> List<GainLine> {
  stages = parts.filter(it => it.label != :instgain)
  if stages.is_empty() or stages.any(it => it.replaces_instgain()) { stages } else { parts }
}

fn ends_in_volts(channel: [Statement], total: Quantity?, chain: [GainLine]) -> Bool {
  if find(channel, :output) is some(it) { return it.value.lower_ascii().starts_with("v") }
  if total is some(it) and it.span.motion() is not none { return it.span.gives_volts() }
  not is_sac(channel) and not chain.is_empty() and is_all_in_volts(chain)
}

fn is_all_in_volts(chain: [GainLine]) -> Bool { chain.all(it => it.span().gives_volts()) }

// Later stages are taken to be flat, so only the sensor's frequency matters.
fn set_gain_frequency(edit file: Description, parts: [GainLine], chain: [GainLine]) {
  sensor_line = find_sensor(chain)?.statement.line
  for it in parts {
    could_be_sensor = it.names_sensor() or (sensor_line is none and not it.span().follows_sensor())
    if it.statement.line == sensor_line {
      file.gain_frequency = it.statement.frequency()
    } else if could_be_sensor and it.statement.frequency() is not none {
      file.notes.push(
        "The frequency on line {it.statement.line} isn't used, since that line isn't taken for the sensor's stage."
      )
    }
  }
}

fn find_sensor(chain: [GainLine]) -> GainLine? {
  candidates = chain.filter(it => not it.span().follows_sensor())
  if candidates is [only] { return only }
  candidates.first_where(it => it.has_motion())
    else try candidates.first_where(it => it.names_sensor())
}

fn set_chain(edit file: Description, parts: [GainLine], chain: [GainLine]) {
  if missing_stage(chain, file.output) is some(stage) {
    file.notes.push("The {stage}'s gain isn't given, so the gains aren't multiplied out.")
    file.sensor_gain = chain.first_where(it => it.has_motion())?.quantity.value
    return
  }

  file.gains = chain.map(it => it.gain())
  if chain.all(it => it.label != :instgain) {
    file.sensor_gain = parts.first_where(it => it.label == :instgain)?.quantity.value
  }
}

// Names a stage if the gains' units show that they don't lead from the ground to the output.
fn missing_stage(chain: [GainLine], output: Str) -> Text? {
  if chain.is_empty() { return none }
  if chain.all(it => it.span().follows_sensor()) { return "sensor" }
  if output == "counts" and is_all_in_volts(chain) { "digitizer" } else { none }
}
