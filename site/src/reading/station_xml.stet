// Reads FDSN StationXML, whether it's a whole document or only a <Response> that was cut from one.
import ../rules/complex { Complex }
import ../rules/contents { Contents }
import ../rules/description { Root }
import ./numbers { Unreadable, unreadable }
import ./stages { Channel, Filter, Stage }
import ./tags { Element, Event }

part proofs/station_xml

pub fn recognizes(text: Str) -> Bool { text.trim().starts_with("<") }

data Reader {
  finished: List<Channel> = [],
  channel: Channel = Channel {},
  stage: Stage = Stage {},
  // The <Real> and <Imaginary> of the pole or zero that's being read.
  parts: List<Element> = [],
}

pub fn read(text: Str) -> Contents {
  claim if succeeds and tags.scan(text) returns events {
    every event in events {
      if event is :closed(part) and is_of_pole(part) {
        any pole: Root {
          gives(part, pole)
            and (result.keeps(pole, false) or (says_digital(events) and result.keeps(pole, true)))
        }
      }
    }
  }

  stages.describe_all(gather_channels(tags.scan(text)), :station_xml)
}

spec fn is_of_pole(part: Element) -> Bool {
  part.parent == "Pole" and part.name is "Real" | "Imaginary"
}

spec fn gives(part: Element, root: Root) -> Bool {
  numbers.parse_real(part.text) is some(number)
    and identical(number, if part.name == "Real" { root.at.re } else { root.at.im })
}

spec fn says_digital(events: [Event]) -> Bool {
  any event in events { event is :closed(element) and is_digital(element) }
}

spec fn is_digital(element: Element) -> Bool {
  element.text.upper_ascii() == "DIGITAL (Z-TRANSFORM)"
}

fn gather_channels(events: [Event]) -> List<Channel> {
  claim if succeeds {
    says_digital(events) or every it in result { it.is_analog() }
  }

  claim if succeeds {
    every event in events {
      if event is :closed(part) and is_of_pole(part) {
        any pole: Root {
          gives(part, pole) and any it in result { it.lists(pole) }
        }
      }
    }
  }

  var reader = Reader {}
  for at, event in events {
    invariant says_digital(events) or reader.is_analog()
    invariant every done in events[..at] {
      if done is :closed(part) and is_of_pole(part) { reader.remembers(part) }
    }

    match event {
      :opened(element) => reader.open(element)
      :closed(element) => reader.close(element)
      :empty(element) => if element.name is "Pole" | "Zero" { fail lacks_part(element) }
    }
  }

  if reader.parts.first() is some(part) { fail lacks_root(part) }
  reader.clear_stage()
  reader.finish_channel()
  reader.finished
}

fn Reader.open(edit self, element: Element) {
  claim if succeeds { @follows(old self) }

  match element.name {
    "Network" => @channel.network = element.attribute("code")
    "Station" => @channel.station = element.attribute("code")
    "Channel" => {
      @channel.line = element.line
      @channel.code = element.attribute("code")
      @channel.location = element.attribute("locationCode")
      @channel.start = element.attribute("startDate")
    }
    "Stage" | "InstrumentSensitivity" => @clear_stage()
    else => return
  }
}

fn Reader.close(edit self, element: Element) {
  claim if succeeds and (old self).is_analog() { @is_analog() or is_digital(element) }
  claim every part: Element {
    if succeeds and is_of_pole(part) and (part == element or (old self).remembers(part)) {
      @remembers(part)
    }
  }

  match element.name {
    "Response" => @finish_channel()
    "InstrumentSensitivity" => @finish_stage(stages.whole_chain, element)
    "Stage" => @finish_stage(stage_number(element), element)
    "Real" | "Imaginary" => @parts.push(element)
    "Zero" => @stage.zeros.push(read_root(element, replace(edit @parts, [])))
    "Pole" => @stage.poles.push(read_root(element, replace(edit @parts, [])))
    else => fill_in(edit @stage, element)
  }
}

fn Reader.finish_channel(edit self) {
  claim @follows(old self)

  if @channel.stages.size == 0 { return }
  @finished.push(@channel)
  @channel.stages = Map()
}

// A finished stage takes its poles and zeros with it, so any that are left had no stage.
fn Reader.clear_stage(edit self) {
  claim if succeeds { @follows(old self) }

  if @stage.first_root() is some(root) {
    fail unreadable(root.line else 1, "Each pole and zero has to be in just one <Stage>.")
  }

  @stage = Stage {}
}

fn stage_number(element: Element) -> Int {
  number = element.attribute("number").to_int() else 0
  if number < 1 {
    fail unreadable(element.line, "This stage needs a number of its own.")
  }

  number
}

fn Reader.finish_stage(edit self, number: Int, element: Element) {
  claim if succeeds { @follows(old self) }

  if @channel.stages.has(number) {
    fail unreadable(element.line, "This <{element.name}> has been given already.")
  }

  @channel.stages[number] = replace(edit @stage, Stage {})
}

fn read_root(element: Element, parts: [Element]) -> Root {
  claim if succeeds {
    every part in parts { part.parent == element.name and gives(part, result) }
  }

  var real: F64? = none, imaginary: F64? = none
  for at, part in parts {
    invariant every done in parts[..at] {
      done.parent == element.name
        and numbers.parse_real(done.text) is not none
        and identical(
          numbers.parse_real(done.text),
          if done.name == "Real" { real } else { imaginary },
        )
    }

    edit number = if part.name == "Real" { real } else { imaginary }
    if number is not none or part.parent != element.name { fail lacks_root(part) }
    number = numbers.read_real(part.text, part.line)
  }

  (some(re), some(im)) = (real, imaginary) else fail lacks_part(element)
  Root { at: Complex(re, im), line: element.line }
}

fn lacks_part(root: Element) -> Unreadable {
  unreadable(root.line, "A <{root.name}> needs both <Real> and <Imaginary>.")
}

fn lacks_root(part: Element) -> Unreadable {
  unreadable(part.line, "This <{part.name}> needs a <Pole> or a <Zero> of its own.")
}

fn fill_in(edit stage: Stage, element: Element) {
  claim identical(stage.poles, old stage.poles)
  claim if stage.filter == :digital { old stage.filter == :digital or is_digital(element) }

  (text, line) = (element.text, element.line)
  match "{element.parent}/{element.name}" {
    "InputUnits/Name" => stage.input = text
    "OutputUnits/Name" => stage.output = text
    "PolesZeros/PzTransferFunctionType" => stage.set_filter(read_filter(element), line)
    "PolesZeros/NormalizationFactor" => stage.factor = numbers.read_real(text, line)
    "PolesZeros/NormalizationFrequency" => stage.frequency = numbers.read_frequency(text, line)
    "StageGain/Value" | "InstrumentSensitivity/Value" => stage.gain = numbers.read_real(text, line)
    "StageGain/Frequency" | "InstrumentSensitivity/Frequency" =>
      stage.gain_frequency = numbers.read_frequency(text, line)
    else => return
  }
}

fn read_filter(element: Element) -> Filter {
  match element.text.upper_ascii() {
    "LAPLACE (RADIANS/SECOND)" => :analog(:radians_per_second)
    "LAPLACE (HERTZ)" => :analog(:hertz)
    "DIGITAL (Z-TRANSFORM)" => :digital
    else => fail unreadable(
      element.line,
      "This isn't one of StationXML's three types of transfer function.",
    )
  }
}
