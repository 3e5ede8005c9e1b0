// Reads SAC poles-and-zeros files, and datasheets that have been typed out as "label: value" lines.
// The two can be mixed, so that someone can add what a SAC file leaves out.
import ../rules/complex { origin }
import ../rules/contents { Contents, UnplottedStage }
import ../rules/description { Description, Root, RootUnit }
import ../rules/sensor
import ../rules/transfer { Motion }
import ./calibrations
import ./channels { find, is_calibrated, is_sac, split_channels }
import ./gains
import ./labels { Field }
import ./numbers { max_count, unreadable }
import ./stages { note_left_out }
import ./statements { Row, Statement }
import ./units

pub fn read(text: Str) -> Contents {
  claim if succeeds { keeps_poles(result, text) }
  claim if succeeds {
    every file in result.channels {
      file.follows_calibration()
        and (file.calibration is none
          or (statements.read_statements(text) returns all and has_both_numbers(all)))
    }
  }

  all = statements.read_statements(text)
  if not all.any(it => it.is_list()) and not is_calibrated(all) {
    return Contents { notes: calibrations.lack_notes(all) }
  }

  var files = List<Description>(), unplotted = List<UnplottedStage>()
  channels = split_channels(all)
  for at, channel in channels {
    invariant every done in channels[..at] {
      every it in done { is_kept(it, files, unplotted) }
    }

    invariant every file in files {
      file.follows_calibration() and (file.calibration is none or has_both_numbers(all))
    }

    if not channel.any(it => it.is_list()) and not is_calibrated(channel) {
      fail unreadable(channel[0].line, why_no_response(channels, at))
    }

    if channel.any(it => it.names_other_input()) {
      unplotted.push(set_aside(channel))
    } else {
      files.push(describe(channel))
    }
  }

  if files.is_empty() and all.first_where(it => it.names_other_input()) is some(it) {
    fail unreadable(
      it.line,
      "This channel records pressure or voltage, and the file has no channel of ground motion.",
    )
  }

  prove every it in all { is_kept(it, files, unplotted) }
  note_left_out(edit files, unplotted.size)
  Contents { channels: files, unplotted }
}

fn why_no_response(channels: [List<Statement>], at: Size) -> Text {
  lack = calibrations.lack_notes(channels[at])
  for other in [at + 1, at - 1] {
    if channels.get(other) is some(neighbor)
        and calibrations.find_repeat(channels[at], neighbor) is some(reason) {
      return reason
    }
  }

  (["This value has been given already, or begins a channel with no poles or zeros."] + lack).join(
    " "
  )
}

spec fn has_both_numbers(all: [Statement]) -> Bool {
  (any it in all { it.field == :natural_frequency }) and any it in all { it.field == :damping }
}

// A text with no lists has no channel, and so no file to note its unread lines in.
spec fn keeps_poles(whole: Contents, text: Str) -> Bool {
  if statements.read_statements(text) returns all {
    every it in all {
      (whole.channels.is_empty() and it.field != :poles)
        or is_kept(it, whole.channels, whole.unplotted)
    }
  }
}

spec fn is_kept(it: Statement, files: [Description], unplotted: [UnplottedStage]) -> Bool {
  (any file in files { accounts_for(file.listed_poles(), file.unread_lines, it) })
    or any stage in unplotted {
      not stage.is_digital and accounts_for(stage.poles, stage.unread_lines, it)
    }
}

// The channel has each pole that this statement gives, or knows that it may have missed one.
spec fn accounts_for(poles: [Root], unread_lines: [Int], it: Statement) -> Bool {
  (if it.field == :poles and read_roots(it) returns given {
    every pole in given { pole.is_in(poles) }
  }) and (if it.may_hide_pole() { unread_lines.has(it.line) })
}

fn set_aside(channel: [Statement]) -> UnplottedStage {
  claim if succeeds {
    not result.is_digital
      and every it in channel { accounts_for(result.poles, result.unread_lines, it) }
  }

  UnplottedStage {
    zeros: gather_roots(channel, :zeros),
    poles: gather_roots(channel, :poles),
    is_digital: false,
    unread_lines: find_unread_lines(channel),
  }
}

fn find_unread_lines(channel: [Statement]) -> List<Int> {
  claim every it in channel {
    if it.may_hide_pole() or (it.is_calibration() and not is_calibrated(channel)) {
      result.has(it.line)
    }
  }

  unused(channel).filter(it => it.is_calibration() or it.may_hide_pole()).map(it => it.line)
}

fn unused(channel: [Statement]) -> List<Statement> {
  uses_calibration = is_calibrated(channel)
  channel.filter(it => it.field == :unknown or (it.is_calibration() and not uses_calibration))
}

fn describe(channel: [Statement]) -> Description {
  claim if succeeds {
    every it in channel { accounts_for(result.listed_poles(), result.unread_lines, it) }
  }

  claim if succeeds {
    result.follows_calibration() and (result.calibration is not none) == is_calibrated(channel)
  }

  // A natural frequency or a damping that isn't used holds back the all-clear.
  claim if succeeds and result.calibration is none {
    every it in channel { not it.is_calibration() or result.unread_lines.has(it.line) }
  }

  var file = Description {
    name: name_of(channel),
    format: if is_sac(channel) { :sac } else { :sheet },
    zeros: gather_roots(channel, :zeros),
    poles: gather_roots(channel, :poles),
    unread_lines: find_unread_lines(channel),
  }

  for it in channel {
    match it.field {
      :constant => file.constant = numbers.read_real(it.value, it.line)
      :factor => file.factor = numbers.read_real(it.value, it.line)
      :frequency => file.frequency = read_frequency(it)
      else => continue
    }
  }

  if find(channel, :factor) is some(it) and it.frequency() is some(hertz) {
    if find(channel, :frequency) is some(other) and file.frequency != hertz {
      file.notes.push("The frequency on line {other.line} isn't used, since A0 has its own.")
    }

    file.frequency = hertz
  }

  note_unknown_lines(edit file, channel)
  file.notes.append(calibrations.lack_notes(channel))
  set_root_unit(edit file, channel)
  gain_motion = gains.set_gains(edit file, channel)
  set_motions(edit file, channel, gain_motion)
  calibrations.calibrate(edit file, channel)
  file
}

const most_lines_to_name = 12

fn note_unknown_lines(edit file: Description, channel: [Statement]) {
  var lines = unused(channel).map(it => "{it.line}")
  if lines.is_empty() { return }
  if lines.size > most_lines_to_name { lines = lines[..most_lines_to_name] + ["and more"] }
  file.notes.push(
    "Not recognized, so not used: {if lines.size == 1 { "line" } else { "lines" }} {lines.join(", ")}."
  )
}

fn name_of(channel: [Statement]) -> Text {
  if name_part(channel, "name") != "" { return name_part(channel, "name") }
  codes = ["network", "station", "location", "channel"].map(label => name_part(channel, label))
  description.channel_name(codes, name_part(channel, "start"))
}

fn name_part(channel: [Statement], label: Str) -> Text {
  channel.first_where(it => it.keyword() == label)?.value else ""
}

fn gather_roots(channel: [Statement], field: Field) -> List<Root> {
  claim if succeeds {
    every it in channel {
      if it.field == field and read_roots(it) returns given {
        every root in given { root.is_in(result) }
      }
    }
  }

  var roots = List<Root>()
  for it in channel {
    if it.field == field { roots.append(read_roots(it)) }
  }

  roots
}

fn read_row(row: Row) -> List<Root> {
  bare = row.text.lower_ascii().replace("rad/s", "").replace("hz", "")
  numbers.read_roots(bare, row.line).map(at => Root { at, line: row.line })
}

spec fn has_row(roots: [Root], row: Row) -> Bool {
  if read_row(row) returns given {
    every root in given { root.is_in(roots) }
  }
}

fn read_roots(list: Statement) -> List<Root> {
  claim if succeeds {
    every row in list.rows { has_row(result, row) }
  }

  claim if succeeds and not list.is_counted {
    has_row(result, Row { line: list.line, text: list.value })
  }

  var roots = List<Root>()
  if not list.is_counted { roots = read_row(Row { line: list.line, text: list.value }) }
  for row in list.rows { roots.append(read_row(row)) }
  if not list.is_counted { return roots }
  count = list.value.to_int() else -1
  if not 0 <= count <= max_count {
    fail unreadable(list.line, "Expected a count from 0 to {max_count}.")
  }

  if roots.size > count {
    fail unreadable(list.line, "This line announces {count}, but the file lists {roots.size}.")
  }

  // In SAC's format, those that aren't listed are at the origin.
  List.filled(count - roots.size, Root { at: origin, line: list.line }) + roots
}

fn set_root_unit(edit file: Description, channel: [Statement]) {
  // A sheet with no lists has only the poles of its natural frequency, which are in Hz.
  var found: RootUnit? = if channel.any(it => it.is_list()) { none } else { RootUnit.hertz }
  for list in channel.filter(it => it.is_list()) {
    if units.has_prefixed_frequency(list.label) {
      fail unreadable(list.line, "Give the poles and zeros in Hz or in rad/s.")
    }

    text = "{list.label} {list.value} {list.rows.map(row => row.text).join(" ")}".lower_ascii()
    for (word, unit) in [
      ("hz", RootUnit.hertz),
      ("hertz", RootUnit.hertz),
      ("rad", RootUnit.radians_per_second),
    ] {
      if not text.contains(word) { continue }
      if (found else unit) != unit {
        fail unreadable(list.line, "Give all the poles and zeros in one unit.")
      }

      found = unit
    }
  }

  file.unit = found else :radians_per_second
  if found is none and not is_sac(channel) {
    file.notes.push("The poles and zeros have no unit, so they're taken to be in rad/s.")
  }
}

fn read_frequency(it: Statement) -> F64 {
  if units.has_prefixed_frequency(it.label) or it.label.contains("rad") {
    fail unreadable(it.line, "Give this frequency in Hz.")
  }

  numbers.read_frequency(it.value, it.line)
}

fn set_motions(edit file: Description, channel: [Statement], gain_motion: Motion?) {
  if find(channel, :input) is some(it) {
    unit = units.parse_ground_unit(it.value) else fail unreadable(
      it.line,
      "“{it.value}” isn't a unit of ground motion, such as m, m/s or m/s².",
    )

    // Such a gain could be for this unit or for meters, and both are common.
    if unit.length != :meter and gain_motion is none and file.total_gain() is not none {
      fail unreadable(
        it.line,
        "With this input, the sensitivity or the sensor's gain needs its unit, such as counts/({it.value}).",
      )
    }

    (file.motion, file.input_length) = (unit.motion, unit.length)
    file.constant = file.constant.map(constant => constant / unit.length.size)
  } else {
    file.motion = if is_sac(channel) { :displacement } else { gain_motion else :velocity }
    if is_sac(channel) or gain_motion is none {
      file.notes.push(
        "No input unit is given, so the file is taken to describe {file.motion.name}, as is usual for its format."
      )
    }
  }

  natural = sensor.identify(file.shape())?.kind.motion else :velocity
  file.gain_motion = gain_motion else if is_sac(channel) { natural } else { file.motion }
}
