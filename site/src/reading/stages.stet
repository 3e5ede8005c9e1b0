// RESP and StationXML both describe a channel as a chain of stages, which this joins into one.
import ../rules/contents { Contents, UnplottedStage }
import ../rules/description { Description, Format, Gain, Root, RootUnit }
import ../rules/notation { Notation }
import ../rules/transfer { Transfer }
import ../wording/findings
import ./numbers { unreadable }
import ./units { GroundUnit }

// A digital filter's poles lie in the z-plane, where other rules apply.
pub type Filter = untyped | analog(RootUnit) | digital

pub data Stage {
  zeros: List<Root> = [],
  poles: List<Root> = [],
  filter: Filter = :untyped,
  factor: F64? = none,
  frequency: F64? = none,
  gain: F64? = none,
  gain_frequency: F64? = none,
  input: Text = "",
  output: Text = "",
}

pub fn Stage.first_root(self) -> Root? {
  if @poles.is_empty() { @zeros.first() } else { @poles.first() }
}

fn Stage.unit_or(self, sensors: RootUnit) -> RootUnit {
  if @filter is :analog(own) { own } else { sensors }
}

// How much higher an analog stage's own curve is at one frequency than another, if both are known.
fn Stage.rise(self, sensors: RootUnit, from: F64?, to: F64?) -> F64 {
  (some(start), some(end)) = (from, to) else return 1.0
  if @filter == :digital { return 1.0 }
  radians = @unit_or(sensors).radians
  curve = Transfer {
    zeros: @zeros.map(zero => zero.at.scaled(radians)),
    poles: @poles.map(pole => pole.at.scaled(radians)),
    scale: 1.0,
    motion: :velocity,
  }

  10.0.pow(curve.level(end) - curve.level(start))
}

// A second type could make digital what was listed as analog.
pub fn Stage.set_filter(edit self, filter: Filter, line: Int) {
  if @filter != :untyped {
    fail unreadable(line, "This stage's type has been given already.")
  }

  @filter = filter
}

pub data Channel {
  line: Int = 1,
  network: Text = "",
  station: Text = "",
  location: Text = "",
  code: Text = "",
  start: Text = "",
  stages: Map<Int, Stage> = Map(),
}

pub spec fn Channel.lists(self, pole: Root) -> Bool {
  any _, stage in @stages { pole.is_in(stage.poles) }
}

pub spec fn Channel.is_analog(self) -> Bool {
  every _, stage in @stages { stage.filter != :digital }
}

// As in SEED, the gain of the stage with this number is the sensitivity of the whole chain.
pub const whole_chain = 0

// Sets aside channels that record something else, such as air pressure, and fails if all do.
pub fn describe_all(channels: [Channel], format: Format) -> Contents {
  claim if succeeds {
    every channel in channels {
      every _, stage in channel.stages {
        every pole in stage.poles { result.keeps(pole, stage.filter == :digital) }
      }
    }
  }

  var files = List<Description>(), unplotted = List<UnplottedStage>()
  for channel in channels {
    described = describe(channel, format)
    unplotted.append(unplotted_stages(channel, described is not none))
    if described is some(file) { files.push(file) }
  }

  if files.is_empty() and channels.first() is some(first) {
    fail unreadable(
      first.line,
      "No channel here begins with a poles-and-zeros stage whose input is ground motion.",
    )
  }

  note_left_out(edit files, channels.size - files.size)
  Contents { channels: files, unplotted }
}

pub fn note_left_out(edit files: List<Description>, count: Int) {
  claim files.size == (old files).size
  claim every i, file in old files {
    identical(files[i], Description { ..file, notes: files[i].notes })
  }

  if count == 0 { return }
  for edit file in files {
    file.notes.push(
      "Left out for having no poles and zeros for ground motion: {count.with_noun("channel", "channels")}."
    )
  }
}

fn unplotted_stages(channel: Channel, is_described: Bool) -> List<UnplottedStage> {
  claim every _, stage in channel.stages {
    stage.poles.is_empty() or (is_described and stage.filter != :digital) or any it in result {
      identical(it.poles, stage.poles) and it.is_digital == (stage.filter == :digital)
    }
  }

  var unplotted = List<UnplottedStage>()
  for _, stage in channel.stages {
    is_digital = stage.filter == :digital
    if is_digital and not stage.poles.is_empty() {
      unplotted.push(UnplottedStage { poles: stage.poles, is_digital })
    } else if not is_digital and not is_described {
      unplotted.push(UnplottedStage { zeros: stage.zeros, poles: stage.poles, is_digital })
    }
  }

  unplotted
}

fn describe(channel: Channel, format: Format) -> Description? {
  claim if result is some(file) {
    every _, stage in channel.stages {
      stage.filter == :digital or every pole in stage.poles { pole.is_among(file.poles) }
    }
  }

  // A chain that has a gap is never multiplied out.
  claim if result is some(file) { file.gainless_stages.is_empty() or file.gains.is_empty() }

  sensor = try channel.stages.get(1)
  ground = try units.parse_ground_unit(sensor.input)
  :analog(unit) = sensor.filter else return none
  var file = Description {
    name: description.channel_name(
      [channel.network, channel.station, channel.location, channel.code],
      channel.start,
    ),
    format,
    unit,
    motion: ground.motion,
    gain_motion: ground.motion,
    frequency: sensor.frequency,
    gain_frequency: sensor.gain_frequency,
  }

  for number, stage in channel.stages {
    add_roots(edit file, number, stage)
    if number == whole_chain {
      set_sensitivity(edit file, stage, ground)
      continue
    }

    if stage.gain is some(gain) {
      file.gains.push(Gain {
        label: gain_label(number, stage),
        value: if number == 1 {
          gain / ground.length.size
        } else {
          gain * stage.rise(unit, stage.gain_frequency, sensor.gain_frequency)
        },
        notation: if number == 1 { ground.notation() } else { Notation {} },
      })
    }

    if not stage.output.is_empty() {
      file.output = if is_counts(stage.output) { "counts" } else { stage.output }
    }
  }

  file.gainless_stages = find_gainless_stages(channel)
  if not file.gainless_stages.is_empty() {
    file.notes.append(file.gainless_stages.map(findings.gainless_detail))
    file.gains = []
    file.sensor_gain = sensor.gain.map(gain => gain / ground.length.size)
  }

  file
}

fn find_gainless_stages(channel: Channel) -> List<Int> {
  in_order = channel.stages.keys().filter(number => number != whole_chain).sorted()
  if in_order.all(number => channel.stages[number].gain is none) { return [] }

  // A stage that names no input takes what the one before it gives.
  var found = List<Int>(), unit = ""
  for number in in_order {
    stage = channel.stages[number]
    if not stage.input.is_empty() { unit = stage.input }
    changes_unit = if stage.output.is_empty() {
      number == 1
    } else {
      not units.is_same(unit, stage.output)
    }

    if changes_unit and stage.gain is none { found.push(number) }
    if not stage.output.is_empty() { unit = stage.output }
  }

  found
}

fn set_sensitivity(edit file: Description, total: Stage, ground: GroundUnit) {
  unit = units.parse_ground_unit(total.input) else ground
  file.sensitivity = total.gain.map(gain => gain / unit.length.size)
  file.sensitivity_notation = unit.notation()
  file.sensitivity_frequency = total.gain_frequency
  if unit.motion != ground.motion {
    file.has_mixed_labels = true
    file.notes.push(
      "The sensitivity is labeled {unit.motion.unit}, but the sensor's stage says {ground.motion.unit}, which is used here."
    )
  }
}

fn add_roots(edit file: Description, number: Int, stage: Stage) {
  claim stage.filter == :digital or every pole in stage.poles { pole.is_among(file.poles) }
  claim every pole: Root {
    if pole.is_among(old file.poles) { pole.is_among(file.poles) }
  }

  if stage.filter is not :analog(_) and stage.first_root() is not none {
    file.notes.push(
      if stage.filter == :digital {
        "Stage {number} is a digital filter, so its poles and zeros aren't part of the curve."
      } else {
        "Stage {number} gives no type, so it's taken to be analog, in {file.unit.symbol}."
      }
    )
  }

  if stage.filter == :digital { return }
  (unit, is_later) = (stage.unit_or(file.unit), number != 1)
  ratio = unit.radians / file.unit.radians
  file.zeros.append(stage.zeros.map(zero => Root { ..zero, at: zero.at.scaled(ratio), is_later }))
  file.poles.append(stage.poles.map(pole => Root { ..pole, at: pole.at.scaled(ratio), is_later }))
  if not is_later {
    file.factor = stage.factor
  } else if stage.factor is some(factor) {
    in_radians = factor * unit.radians.powi(stage.poles.size - stage.zeros.size)
    file.later_factor *= in_radians / stage.rise(unit, stage.frequency, file.frequency)
  }
}

fn gain_label(number: Int, stage: Stage) -> Text {
  if number == 1 { return "sensor gain" }
  if is_counts(stage.output) and not is_counts(stage.input) {
    "digitizer gain"
  } else {
    "stage {number} gain"
  }
}

fn is_counts(unit: Str) -> Bool { unit.lower_ascii().starts_with("count") }
