// Does what an explanation's words say, as a technician would, and expects the mismatch that it
// promised. Nothing here knows how the page works its corrections out.
import math
import ../figures
import ../rules/checks { run_checks, worst_mismatch }
import ../rules/comparison { Band, Baseline }
import ../rules/complex { Complex, pair }
import ../rules/explanations { diagnose }
import ../testing/descriptions { broadband }
import ../testing/outcomes { channel }
import ../testing/samples { calibrated_accelerometer, calibrated_geophone, factor_in_hertz }
import ../wording/findings
import ../wording/slips

// A gain, such as 2.5 "mV" per "g". A later stage's has its whole unit in `output`.
data Line { number: F64, output: Text, per: Text = "" }

fn Line.text(self) -> Text {
  if @per == "" { "{@number} {@output}" } else { "{@number} {@output}/({@per})" }
}

// What's written in a file. A calibrated sheet gives its poles by a natural frequency.
data Draft {
  is_resp: Bool = false,
  natural: F64? = none,
  zeros: Int = 0,
  poles: List<Complex> = [],
  root_unit: Text = "rad/s",
  factor: F64? = none,
  input: Text = "",
  stages: List<Line>,
  total: Line? = none,
  constant: F64? = none,
}

fn Draft.text(self) -> Text {
  if @is_resp { return @resp() }
  var lines = List<Text>()
  if @natural is some(hertz) { lines.push("Natural frequency: {hertz}\nDamping: 0.7") }
  if @zeros > 0 { lines.push("Zeros ({@root_unit}): {"0, ".repeat(@zeros)}") }
  for pole in @poles { lines.push("Pole ({@root_unit}): {pole.re} {pole.im}") }
  if @factor is some(factor) { lines.push("A0: {factor} at 5 Hz") }
  if @input != "" { lines.push("Input: {@input}") }
  for stage in @stages { lines.push("Gain: {stage.text()}") }
  if @total is some(total) { lines.push("Total sensitivity: {total.text()}") }
  if @constant is some(constant) { lines.push("CONSTANT {constant}") }
  lines.join("\n")
}

fn Draft.resp(self) -> Text {
  var text = """
    B053F03 Type: {if @root_unit == "Hz" { "B" } else { "A" }}
    B053F04 Stage: 1
    B053F05 In: {@stages[0].per}
    B053F07 A0: {@factor else panic("RESP has an A0.")}
    B053F08 Frequency: 5
    {"B053F10-13 0 0 0\n".repeat(@zeros)}
    """

  for pole in @poles { text.add("B053F15-18 0 {pole.re} {pole.im}\n") }
  for i, stage in @stages {
    text.add("B058F03 Stage: {i + 1}\nB058F04 Gain: {stage.number}\n")
  }

  if @total is some(total) { text.add("B058F03 Stage: 0\nB058F04 Gain: {total.number}\n") }
  text
}

// Reads a number such as "1.7×10⁻⁷" that follows these words.
fn number_after(text: Str, words: Str) -> F64? {
  var digits: Text = try (try text.cut_text(words).1).words().list().first()
  digits = digits.trim_suffix(".").trim_suffix(",").replace("×10", "e").replace("⁻", "-")
  for digit in 0..10 {
    digits = digits.replace(figures.superscript(digit), "{digit}")
  }

  digits.to_float()
}

fn Draft.follow(edit self, advice: Str) {
  for sentence in advice.split_text(". ") {
    if sentence.starts_with("Make ") {
      if number_after(sentence, "A0 ") is some(value) { @factor = value }
      if number_after(sentence, "CONSTANT ") is some(value) { @constant = value }
      if number_after(sentence, "sensitivity ") is some(value) and edit @total is some(total) {
        total.number = value
      }
    }

    if sentence.contains("unit from ") { @relabel(sentence) }
    if sentence.contains("label them ") {
      @root_unit = sentence.cut_last(' ').1?.trim_suffix(".") else ""
    }

    if sentence.starts_with("Multiply each") { @poles = @poles.map(it => it.scaled(math.tau)) }
    if sentence.starts_with("Divide each") { @poles = @poles.map(it => it.scaled(1.0 / math.tau)) }
    if sentence.starts_with("Add one") { @zeros += 1 }
    if sentence.starts_with("Remove one") { @zeros -= 1 }
    @zeros += (number_after(sentence, "and add ") else 0.0).to_int_clamped()
    @zeros -= (number_after(sentence, "and remove ") else 0.0).to_int_clamped()
    if number_after(sentence, "Add a stage whose gain is ") is some(number) {
      @stages.push(Line { number, output: "" })
    }

    if number_after(sentence, "second stage whose gain is ") is some(number) {
      at = @stages.find_last_where(it => (it.number / number).is_near(1.0, 1e-5))
      _ = @stages.remove(at else panic("No stage has that gain: {advice}"))
    }
  }

  if @zeros < 0 { panic("There's no zero to remove: {advice}") }
}

// A sheet's input is changed with its gains, unless it was converted or isn't spoken of.
fn Draft.relabel(edit self, sentence: Str) {
  for change in sentence.split_text(" from ")[1..] {
    [from, "to", rest, ..] = change.words().list() else panic("It should name two units.")
    to = rest.trim_suffix(".").trim_suffix(",")
    if sentence.starts_with("Keep") and @input == from { @input = to }
    if edit @total is some(total) and total.per == from { total.per = to }
    is_for_stages =
      @total is none or not sentence.contains("the sensitivity's") or from.starts_with("m")
    for edit stage in @stages {
      if is_for_stages and stage.per == from { stage.per = to }
    }
  }
}

type Sensor = broadband | accelerometer | calibrated_geophone | calibrated_accelerometer

table Length | size: F64 | symbol: Str {
  meter      | 1.0       | "m"
  centimeter | 1e-2      | "cm"
  nanometer  | 1e-9      | "nm"
  gravity    | 9.80665   | "g"
}

// `order` is 0 for displacement, 1 for velocity and 2 for acceleration, which alone can be in g.
fn Length.unit(self, order: Int) -> Text {
  if self == :gravity { return ["m", "m/s", "g"][order] }
  @symbol + ["", "/s", "/s²"][order]
}

fn Length.meters(self, order: Int) -> F64 {
  if self == :gravity and order != 2 { 1.0 } else { @size }
}

type Layout = resp | sheet | odd_sheet | no_total | converted

// A sound file of 150 × 10 × 400000 counts. `stage` and `whole` are the lengths in the units of its
// sensor's gain and its totals.
fn sound(sensor: Sensor, layout: Layout, stage: Length, whole: Length) -> Draft {
  order = if sensor is :broadband | :calibrated_geophone { 1 } else { 2 }
  var draft = Draft {
    is_resp: layout == :resp,
    stages: [
      Line { number: 150.0 * stage.meters(order), output: "V", per: stage.unit(order) },
      Line { number: 10.0, output: "x" },
      Line { number: 4e5, output: "counts/V" },
    ],
    total: Line { number: 6e8 * whole.meters(order), output: "counts", per: whole.unit(order) },
  }

  match sensor {
    :broadband => {
      draft.poles = pair(-0.037, 0.037) + pair(-500.0, 500.0) + [Complex(-1000.0, 0.0)]
      (draft.zeros, draft.factor) = (2, 5e8)
    }
    :accelerometer => {
      draft.poles = pair(-222.1, 222.1) + [Complex(-1000.0, 0.0)]
      draft.factor = 9.871e7
    }
    :calibrated_geophone | :calibrated_accelerometer => {
      (hertz, factor) = if order == 1 { (1.0, 1.0) } else { (50.0, 2500.0) }
      (draft.natural, draft.root_unit) = (hertz, "Hz")
      if layout == :odd_sheet { draft.factor = factor }
    }
  }

  if layout == :no_total { draft.total = none }
  if layout == :odd_sheet {
    draft.stages[0] = Line { ..draft.stages[0], number: draft.stages[0].number * 1e3, output: "mV" }
    draft.stages[1] = Line { number: 20.0, output: "dB" }
    draft.stages.remove(2)
    draft.total = Line { number: 1.5e6 * whole.meters(order), output: "mV", per: whole.unit(order) }
  }

  if layout is :converted | :no_total and draft.factor is some(factor) {
    input = if layout == :converted { 0 } else { order }
    (draft.input, draft.zeros) = (whole.unit(input), draft.zeros + order - input)
    draft.constant = factor * 6e8 * whole.meters(input)
  }

  draft
}

type Slip =
  | factor_in_hertz
  | poles_in_hertz
  | total_too_large
  | total_too_small
  | constant_too_large
  | amplifier_repeated
  | amplifier_lost
  | zero_lost
  | zero_added
  | wrong_motion

fn Draft.make(edit self, slip: Slip) {
  match slip {
    :factor_in_hertz => @factor = @factor.map(it => it / 248.05)
    :poles_in_hertz => @poles = @poles.map(it => it.scaled(1.0 / math.tau))
    :total_too_large => if edit @total is some(total) { total.number *= 10.0 }
    :total_too_small => if edit @total is some(total) { total.number /= 4e5 }
    :constant_too_large => @constant = @constant.map(it => it * 4e5)
    :amplifier_repeated => @stages += @stages.filter(it => it.output is "x" | "dB")
    :amplifier_lost => _ = @stages.remove(1)
    :zero_lost => @zeros = max(0, @zeros - 1)
    :zero_added => @zeros += 1
    :wrong_motion => {
      @stages[0].per = other_motion(@stages[0].per)
      if edit @total is some(total) { total.per = other_motion(total.per) }
      if @input.contains("/") or @input == "g" { @input = other_motion(@input) }
    }
  }
}

// A gain per m/s is labeled per g, so that its number is no longer in meters.
fn other_motion(unit: Str) -> Text {
  if unit == "m/s" { return "g" }
  if unit == "g" { "m/s" } else { unit.strip_suffix("²") else "{unit}²" }
}

fn expect_promises_kept(
  sensor: Sensor,
  layout: Layout,
  lengths: (Length, Length),
  planted: [Slip],
  has_reference: Bool,
) {
  if layout == :resp and sensor is :calibrated_geophone | :calibrated_accelerometer { return }
  truth = sound(sensor, layout, lengths.0, if layout == :resp { lengths.0 } else { lengths.1 })
  expect worst_mismatch(run_checks(channel(truth.text()), none)) < 1.01
  var draft = copy truth
  for slip in planted { draft.make(slip) }
  baseline: Baseline? = if has_reference {
    Baseline { response: channel(truth.text()), band: Band { low: 0.01, high: 10.0 } }
  } else {
    none
  }

  file = channel(draft.text())
  for it in diagnose(file, none, baseline: baseline).suggested {
    var mended = copy draft
    mended.follow(slips.instructions(file, it))
    made = run_checks(channel(mended.text()), none, baseline: baseline)

    // Any checks after these are ones that the mend makes impossible, which count as they stood.
    promised = it.checks.first_items(made.size)
    expect made.map(check => check.subject) == promised.map(check => check.subject)
    expect (worst_mismatch(made) / worst_mismatch(promised)).is_near(1.0, 1e-4)
  }
}

test "whatever a file's units, following an explanation leaves the mismatch that it promised" {
  set_time_limit(120s)
  lengths = (each(Length.all), each(Length.meter, Length.nanometer, Length.gravity))
  expect_promises_kept(
    each(Sensor.all),
    each(Layout.all),
    lengths,
    [each(Slip.all)],
    each(false, true),
  )
}

test "and so it does with two slips" (
  sensor: Sensor,
  layout: Layout,
  lengths: (Length, Length),
  first: Slip,
  second: Slip,
  has_reference: Bool,
) {
  if first != second {
    expect_promises_kept(sensor, layout, lengths, [first, second], has_reference)
  }
}

test "whatever a file's units, its checks quote its own numbers, and agree with them if it's sound" {
  layout = each(Layout.all)
  (stage, whole) = (each(Length.all), each(Length.all))
  draft = sound(
    each(Sensor.broadband, Sensor.accelerometer),
    layout,
    stage,
    if layout == :resp { stage } else { whole },
  )
  file = channel(draft.text())
  if checks.check_total(file, :sensitivity) is some(check) and draft.total is some(total) {
    detail = findings.check_detail(file, check)
    expect number_after(detail, "sensitivity is ")?.is_near(total.number, total.number * 1e-3)
      == true
    expect number_after(detail, "come to ") == number_after(detail, "sensitivity is ")
    listed = detail.cut_text("gains (").1?.split_text(", ") else panic("It should list them.")
    for i, line in draft.stages {
      expect listed[i].starts_with(figures.number(line.number, digits: 6))
    }
  }

  if checks.check_total(file, :constant) is some(check) and draft.constant is some(constant) {
    detail = findings.check_detail(file, check)
    expect number_after(detail, "says ")?.is_near(constant, constant * 1e-3) == true
    expect number_after(detail, "sensitivity is ") == number_after(detail, "says ")
  }
}
