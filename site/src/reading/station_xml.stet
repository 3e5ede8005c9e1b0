// Reads FDSN StationXML, whether it's a whole document or only a <Response> that was cut from one.
import ../rules/complex { Complex }
import ../rules/description { Description, Root, RootUnit }
import ./numbers { unreadable }
import ./stages { Channel, Stage }
import ./tags { Element }

pub fn recognizes(text: Str) -> Bool { text.trim().starts_with("<") }

data Reader {
  finished: List<Channel> = [],
  channel: Channel = Channel {},
  stage: Stage = Stage {},
  real: F64? = none,
  imaginary: F64? = none,
}

pub fn read(text: Str) -> List<Description> {
  var reader = Reader {}
  for event in tags.scan(text) {
    match event {
      :opened(element) => reader.open(element)
      :closed(element) => reader.close(element)
    }
  }

  reader.finish_channel()
  stages.describe_all(reader.finished)
}

fn Reader.open(edit self, element: Element) {
  match element.name {
    "Network" => @channel.network = element.attribute("code")
    "Station" => @channel.station = element.attribute("code")
    "Channel" => {
      @channel.line = element.line
      @channel.code = element.attribute("code")
      @channel.location = element.attribute("locationCode")
      @channel.start = element.attribute("startDate")
    }
    "Stage" | "InstrumentSensitivity" => @stage = Stage {}
    else => return
  }
}

fn Reader.close(edit self, element: Element) {
  match element.name {
    "Response" => @finish_channel()
    "InstrumentSensitivity" => @channel.stages[stages.whole_chain] = @stage
    "Stage" => @finish_stage(element)
    "Real" => @real = numbers.read_real(element.text, element.line)
    "Imaginary" => @imaginary = numbers.read_real(element.text, element.line)
    "Zero" => @stage.zeros.push(@finish_root(element))
    "Pole" => @stage.poles.push(@finish_root(element))
    else => fill_in(edit @stage, element)
  }
}

fn Reader.finish_channel(edit self) {
  if @channel.stages.size == 0 { return }
  @finished.push(@channel)
  @channel.stages = Map()
}

fn Reader.finish_stage(edit self, element: Element) {
  number = element.attribute("number").to_int() else 0
  if number < 1 or @channel.stages.has(number) {
    fail unreadable(element.line, "This stage needs a number of its own.")
  }

  @channel.stages[number] = @stage
}

fn Reader.finish_root(edit self, element: Element) -> Root {
  (some(re), some(im)) = (@real.take(), @imaginary.take())
    else fail unreadable(element.line, "A <{element.name}> needs both <Real> and <Imaginary>.")

  Root { at: Complex(re, im), line: element.line }
}

fn fill_in(edit stage: Stage, element: Element) {
  (text, line) = (element.text, element.line)
  match "{element.parent}/{element.name}" {
    "InputUnits/Name" => stage.input = text
    "OutputUnits/Name" => stage.output = text
    "PolesZeros/PzTransferFunctionType" => stage.unit = read_unit(element)
    "PolesZeros/NormalizationFactor" => stage.factor = numbers.read_real(text, line)
    "PolesZeros/NormalizationFrequency" => stage.frequency = numbers.read_frequency(text, line)
    "StageGain/Value" | "InstrumentSensitivity/Value" => stage.gain = numbers.read_real(text, line)
    "StageGain/Frequency" | "InstrumentSensitivity/Frequency" =>
      stage.gain_frequency = numbers.read_frequency(text, line)
    else => return
  }
}

fn read_unit(element: Element) -> RootUnit? {
  match element.text.upper_ascii() {
    "LAPLACE (RADIANS/SECOND)" => :radians_per_second
    "LAPLACE (HERTZ)" => :hertz
    "DIGITAL (Z-TRANSFORM)" => none
    else => fail unreadable(
      element.line,
      "This isn't one of StationXML's three types of transfer function.",
    )
  }
}
