// Puts the comparison with a reference into words.
import ../figures { mismatch, number }
import ../rules/comparison { Baseline, PhaseFault }
import ../rules/description { Description }
import ../rules/faults { Fault }
import ../rules/reference { Obstacle }
import ./slips

// Gives the band, and how the amplitudes compare in it.
pub fn outcome(file: Description, baseline: Baseline) -> Text {
  band = "from {number(baseline.band.low, digits: 6)} to {number(baseline.band.high, digits: 6)} Hz"
  found = baseline.compare(file)
  place: Text = if found.hertz is some(at) { "at {figures.hertz(at)}" } else { "across the band" }
  figure = "{mismatch(found.mismatch)}, {place}"
  match (baseline.gives_heights(file), found.agrees()) {
    (true, true) =>
      "Compared {band}, its amplitudes agree with the reference's. The mismatch is {figure}."
    (true, false) => "Compared {band}, it differs from the reference by {figure}."
    (false, true) =>
      "Only the shapes were compared, {band}, and they agree. The mismatch is {figure}."
    (false, false) =>
      "Only the shapes were compared, {band}. It differs in shape from the reference by {figure}."
  }
}

pub fn phase_detail(fault: PhaseFault) -> Text {
  match fault {
    :reversed =>
      "The polarity is reversed from the reference's, as the phases differ by over 170° throughout."
    :shifted(degrees, hertz) => "Its phase differs from the reference's by {figures.degrees(degrees)} at {figures.hertz(hertz)}, where 10° is allowed."
  }
}

pub fn another_sensor(file: Description, baseline: Baseline) -> Text {
  "This may be another sensor's file. It's {slips.portrait(file)}. The reference is {slips.portrait(baseline.response)}."
}

pub fn why_not_compared(obstacle: Obstacle) -> Text {
  unused = "The reference isn't used, since"
  match obstacle {
    :refused(problem) => "{unused} it was refused at line {problem.line}. {problem.message}"
    :no_response => "{unused} no poles or zeros were found in it."
    :flagged => "{unused} some of its poles or zeros are flagged."
    :misscaled(worst) => "{unused} it's off by {mismatch(worst)} itself."
    :faulty(fault) => "{unused} {fault_reason(fault)}"
    :bad_band => "The band can't be used, so there's no comparison with the reference. It has to be two rising numbers above zero."
  }
}

fn fault_reason(fault: Fault) -> Text {
  match fault {
    :wrong_sign(total) => "the sign of {total.phrase} in it doesn't match the rest."
    :mixed_labels => "its gains are labeled for different kinds of motion."
    :partly_read(line) => "its line {line} wasn't understood, and could hold a pole."
    :gainless_stage(number) => "its stage {number} has no gain."
  }
}

// Says why only shapes were compared, and what each text lacks.
pub fn how_to_compare_heights(file: Description, trusted: Description) -> Text {
  // A typed gain in volts makes a sheet's output volts, which saves looking up the digitizer.
  could_be_volts = [file, trusted].all(
    it => is_in_volts(it) or (not it.is_scaled() and it.format is :sheet | :sac)
  )
  wants_volts = could_be_volts and (is_in_volts(file) or is_in_volts(trusted))
  var sentences: List<Text> = ["The two curves were made equal at 1 Hz."]
  for (name, it) in [("file", file), ("reference", trusted)] {
    need = "To compare heights, the {name} needs"
    if not wants_volts and comparison.output_of(it) != "counts" {
      sentences.push("The {name}'s output is {it.output}, not counts. {need} {digitizer_line(it)}.")
    }

    if not it.is_scaled() {
      sentences.push("The {name} gives no gain. {need} {sensitivity_line(it, wants_volts)}.")
    }
  }

  sentences.join(" ")
}

fn is_in_volts(file: Description) -> Bool { comparison.output_of(file) == "v" }

fn sensitivity_line(file: Description, wants_volts: Bool) -> Text {
  (value, output) = if wants_volts { ("1500", "V") } else { ("6e8", "counts") }
  match file.format {
    :sheet | :sac =>
      "a line such as “Total sensitivity: {value} {output}/({file.gain_motion.unit})”"
    :resp => "lines such as “B058F03 Stage sequence number: 0” and “B058F04 Sensitivity: {value}”"
    :station_xml =>
      "a line such as “<InstrumentSensitivity><Value>{value}</Value></InstrumentSensitivity>”"
  }
}

fn digitizer_line(file: Description) -> Text {
  line = match file.format {
    :sheet | :sac => "a line such as “Digitizer gain: 400000 counts/V”"
    :resp => "a digitizer's stage, with lines such as “B054F06 Response out units: COUNTS” and “B058F04 Gain: 400000”"
    :station_xml => "a digitizer's stage, with lines such as “<OutputUnits><Name>count</Name></OutputUnits>” and “<StageGain><Value>400000</Value></StageGain>”"
  }

  has_total = file.sensitivity is not none or file.constant is not none
  if has_total { "{line}, and its output and totals changed to counts" } else { line }
}
