// Reads SEED RESP files, in which each line begins with the numbers of its blockette and field.
import ../rules/complex { Complex }
import ../rules/contents { Contents }
import ../rules/description { Root }
import ./frequencies
import ./numbers { unreadable }
import ./stages { Channel, Filter, Stage }

pub fn recognizes(text: Str) -> Bool { text.lines().any(line => is_field(line.trim())) }

fn is_field(line: Str) -> Bool { line.size >= 7 and line.starts_with("B0") and line[4] == 'F' }

data Entry { line: Int, code: Text, words: List<Text> }

fn Entry.word(self, index: Size) -> Str { @words.get(index) else "" }

fn Entry.number(self, index: Size) -> F64 { numbers.read_real(@word(index), @line) }

fn Entry.whole_number(self) -> Int {
  @word(0).to_int() else fail unreadable(@line, "Expected a whole number.")
}

fn Entry.root(self) -> Root { Root { at: Complex(@number(1), @number(2)), line: @line } }

pub fn read(text: Str) -> Contents {
  claim if succeeds and read_entries(text) returns all {
    every entry in all {
      if entry.code == "B053F15-18" and entry.root() returns pole {
        result.keeps(pole, false) or (says_digital(all) and result.keeps(pole, true))
      }
    }
  }

  entries = read_entries(text)
  check_counts(entries)
  stages.describe_all(gather_channels(entries), :resp)
}

spec fn says_digital(entries: [Entry]) -> Bool {
  any entry in entries { entry.code == "B053F03" and entry.word(0) == "D" }
}

fn gather_channels(entries: [Entry]) -> List<Channel> {
  claim if succeeds {
    says_digital(entries) or every it in result { it.is_analog() }
  }

  claim if succeeds {
    every entry in entries {
      if entry.code == "B053F15-18" and entry.root() returns pole {
        any it in result { it.lists(pole) }
      }
    }
  }

  var channels = List<Channel>(), channel = Channel {}, stage_number = 1

  // A stage's type comes before its number.
  var filter = Filter.untyped
  for at, entry in entries {
    invariant says_digital(entries)
      or (filter != :digital and channel.is_analog() and every it in channels { it.is_analog() })
    invariant every done in entries[..at] {
      if done.code == "B053F15-18" and done.root() returns pole {
        channel.lists(pole) or any it in channels { it.lists(pole) }
      }
    }

    if filter != :untyped and entry.code != "B053F04" {
      fail unreadable(entry.line, "Expected the stage's number, B053F04, after its type.")
    }

    if entry.code == "B050F03" and channel.stages.size > 0 {
      channels.push(replace(edit channel, Channel { line: entry.line }))
    }

    match entry.code {
      "B050F03" => channel.station = entry.word(0)
      "B050F16" => channel.network = entry.word(0)
      "B052F03" => channel.location = entry.word(0)
      "B052F04" => channel.code = entry.word(0)
      "B052F22" => channel.start = entry.word(0).first_bytes(8).replace(",", ".")
      "B053F03" => filter = read_filter(entry)
      "B053F04" => {
        stage_number = entry.whole_number()
        channel.stages.get_or_insert(stage_number, Stage {}).set_filter(filter, entry.line)
        filter = :untyped
      }
      "B054F04" | "B055F03" | "B056F03" | "B058F03" | "B061F03" | "B062F04" =>
        stage_number = entry.whole_number()
      else => fill_in(edit channel.stages.get_or_insert(stage_number, Stage {}), entry)
    }
  }

  channels.push(channel)
  channels
}

fn read_entries(text: Str) -> List<Entry> {
  claim if succeeds {
    every index, line in text.lines() {
      line.is_blank() or line.trim().starts_with("#") or result.has(read_entry(line, index + 1))
    }
  }

  var entries = List<Entry>()
  for index, line in text.lines() {
    if line.is_blank() or line.trim().starts_with("#") { continue }
    entries.push(read_entry(line, index + 1))
  }

  entries
}

fn read_entry(text: Str, line: Int) -> Entry {
  if not is_field(text.trim()) {
    fail unreadable(line, "Each line of a RESP file begins with # or a code such as B053F07.")
  }

  code = text.words().list()[0]
  rest = text.trim()[code.size..].cut('#').0
  if code is "B053F07" | "B058F04" and frequencies.is_in(rest) {
    field = if code == "B053F07" { "B053F08" } else { "B058F05" }
    fail unreadable(line, "In a RESP file, this frequency goes on a {field} line of its own.")
  }

  // A label begins with a letter, so a row's numbers are never taken for one.
  has_label = rest.trim().bytes.first() is some('A'..='Z' | 'a'..='z')
  value = if has_label { rest.cut(':').1 else rest } else { rest }
  Entry { line, code, words: value.words().list().map(word => "{word}") }
}

fn fill_in(edit stage: Stage, entry: Entry) {
  is_repeated = (entry.code == "B058F04" and stage.gain is not none)
    or (entry.code == "B053F07" and stage.factor is not none)
  if is_repeated {
    fail unreadable(entry.line, "A stage with this number has been given already.")
  }

  match entry.code {
    "B053F05" | "B054F05" | "B055F04" | "B056F04" | "B061F06" | "B062F05" =>
      stage.input = entry.word(0)
    "B053F06" | "B054F06" | "B055F05" | "B056F05" | "B061F07" | "B062F06" =>
      stage.output = entry.word(0)
    "B053F07" => stage.factor = entry.number(0)
    "B053F08" => stage.frequency = numbers.read_frequency(entry.word(0), entry.line)
    "B053F10-13" => stage.zeros.push(entry.root())
    "B053F15-18" => stage.poles.push(entry.root())
    "B058F04" => stage.gain = entry.number(0)
    "B058F05" => stage.gain_frequency = numbers.read_frequency(entry.word(0), entry.line)
    "B053F09" | "B053F14" => return
    // Blockette 43 is the other one that holds poles.
    else => if entry.code.starts_with("B053") or entry.code.starts_with("B043") {
      fail unreadable(entry.line, "This page can't read poles and zeros under {entry.code}.")
    }
  }
}

fn read_filter(entry: Entry) -> Filter {
  match entry.word(0) {
    "A" => :analog(:radians_per_second)
    "B" => :analog(:hertz)
    "D" => :digital
    else => fail unreadable(entry.line, "The transfer function's type should be A, B or D.")
  }
}

// Unlike a SAC file, a RESP file has to list all that it announces.
fn check_counts(entries: [Entry]) {
  for i, entry in entries {
    row_code = match entry.code {
      "B053F09" => "B053F10-13"
      "B053F14" => "B053F15-18"
      else => continue
    }

    rest = entries[i + 1..]
    end = rest.find_where(later => later.code == entry.code) else rest.size
    listed = rest[..end].count(later => later.code == row_code)
    if listed != entry.whole_number() {
      fail unreadable(
        entry.line,
        "This line announces {entry.word(0)}, but the file lists {listed}.",
      )
    }
  }
}
