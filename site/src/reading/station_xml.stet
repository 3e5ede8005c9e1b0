// Reads FDSN StationXML, whether it's a whole document or only a <Response> that was cut from one.
import ../rules/complex { Complex }
import ../rules/contents { Contents }
import ../rules/description { Root }
import ./numbers { unreadable }
import ./stages { Channel, Filter, Stage }
import ./tags { Element }

pub fn recognizes(text: Str) -> Bool { text.trim().starts_with("<") }

data Reader {
  finished: List<Channel> = [],
  channel: Channel = Channel {},
  stage: Stage = Stage {},
  real: F64? = none,
  imaginary: F64? = none,
}

pub fn read(text: Str) -> Contents {
  var reader = Reader {}
  for event in tags.scan(text) {
    match event {
      :opened(element) => reader.open(element)
      :closed(element) => reader.close(element)
      :empty(element) => if element.name is "Pole" | "Zero" { reader.close(element) }
    }
  }

  reader.clear_stage()
  reader.finish_channel()
  stages.describe_all(reader.finished)
}

fn Reader.open(edit self, element: Element) {
  match element.name {
    "Network" => @channel.network = element.attribute("code")
    "Station" => @channel.station = element.attribute("code")
    "Channel" => {
      @channel.line = element.line
      @channel.code = element.attribute("code")
      @channel.location = element.attribute("locationCode")
      @channel.start = element.attribute("startDate")
    }
    "Stage" | "InstrumentSensitivity" => @clear_stage()
    else => return
  }
}

fn Reader.close(edit self, element: Element) {
  match element.name {
    "Response" => @finish_channel()
    "InstrumentSensitivity" => @finish_stage(stages.whole_chain, element)
    "Stage" => @finish_stage(stage_number(element), element)
    "Real" => @real = read_part(element, @real)
    "Imaginary" => @imaginary = read_part(element, @imaginary)
    "Zero" => @stage.zeros.push(@finish_root(element))
    "Pole" => @stage.poles.push(@finish_root(element))
    else => fill_in(edit @stage, element)
  }
}

fn Reader.finish_channel(edit self) {
  if @channel.stages.size == 0 { return }
  @finished.push(@channel)
  @channel.stages = Map()
}

// A finished stage takes its poles and zeros with it, so any that are left had no stage.
fn Reader.clear_stage(edit self) {
  if @stage.first_root() is some(root) {
    fail unreadable(root.line else 1, "Each pole and zero has to be in just one <Stage>.")
  }

  @stage = Stage {}
}

fn stage_number(element: Element) -> Int {
  number = element.attribute("number").to_int() else 0
  if number < 1 {
    fail unreadable(element.line, "This stage needs a number of its own.")
  }

  number
}

fn Reader.finish_stage(edit self, number: Int, element: Element) {
  if @channel.stages.has(number) {
    fail unreadable(element.line, "This <{element.name}> has been given already.")
  }

  @channel.stages[number] = replace(edit @stage, Stage {})
}

fn read_part(element: Element, earlier: F64?) -> F64 {
  if earlier is not none or element.parent is not "Pole" | "Zero" {
    fail unreadable(element.line, "This <{element.name}> needs a <Pole> or a <Zero> of its own.")
  }

  numbers.read_real(element.text, element.line)
}

fn Reader.finish_root(edit self, element: Element) -> Root {
  (some(re), some(im)) = (@real.take(), @imaginary.take())
    else fail unreadable(element.line, "A <{element.name}> needs both <Real> and <Imaginary>.")

  Root { at: Complex(re, im), line: element.line }
}

fn fill_in(edit stage: Stage, element: Element) {
  (text, line) = (element.text, element.line)
  match "{element.parent}/{element.name}" {
    "InputUnits/Name" => stage.input = text
    "OutputUnits/Name" => stage.output = text
    "PolesZeros/PzTransferFunctionType" => stage.set_filter(read_filter(element), line)
    "PolesZeros/NormalizationFactor" => stage.factor = numbers.read_real(text, line)
    "PolesZeros/NormalizationFrequency" => stage.frequency = numbers.read_frequency(text, line)
    "StageGain/Value" | "InstrumentSensitivity/Value" => stage.gain = numbers.read_real(text, line)
    "StageGain/Frequency" | "InstrumentSensitivity/Frequency" =>
      stage.gain_frequency = numbers.read_frequency(text, line)
    else => return
  }
}

fn read_filter(element: Element) -> Filter {
  match element.text.upper_ascii() {
    "LAPLACE (RADIANS/SECOND)" => :analog(:radians_per_second)
    "LAPLACE (HERTZ)" => :analog(:hertz)
    "DIGITAL (Z-TRANSFORM)" => :digital
    else => fail unreadable(
      element.line,
      "This isn't one of StationXML's three types of transfer function.",
    )
  }
}
