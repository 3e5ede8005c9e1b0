// Splits the statements of a SAC file or a sheet into channels, and says which kind each one is.
import ./labels { Field }
import ./numbers { unreadable }
import ./statements { Statement }

pub fn find(channel: [Statement], field: Field) -> Statement? {
  channel.first_where(it => it.field == field)
}

pub fn is_sac(channel: [Statement]) -> Bool { channel.any(it => it.is_counted) }

// Only a typed sheet's natural frequency and damping are read, and not those in a SAC file.
pub fn is_sheet(channel: [Statement]) -> Bool {
  not channel.any(it => it.is_counted or it.names_other_input())
}

pub fn is_calibrated(channel: [Statement]) -> Bool {
  channel.any(it => it.field == :natural_frequency)
    and channel.any(it => it.field == :damping)
    and is_sheet(channel)
}

// Says what's lacking, if a sheet has only one of the two numbers.
pub fn find_lack(channel: [Statement]) -> Text? {
  if is_calibrated(channel) or not is_sheet(channel) { return none }
  given = try channel.first_where(it => it.is_calibration())
  other = if given.field == :damping { "natural frequency or period" } else { "damping" }
  "The {other} is lacking, so the {given.keyword()} on line {given.line} isn't used."
}

// A new channel begins where, after some poles or zeros, a field is given again or a header starts.
// On a sheet, it also begins at a second natural frequency or damping.
pub fn split_channels(statements: [Statement]) -> List<List<Statement>> {
  claim if succeeds {
    every it in statements {
      any channel in result { channel.has(it) }
    }
  }

  claim if succeeds {
    every channel in result {
      every it in channel { statements.has(it) }
    }
  }

  var channels = List<List<Statement>>(), current = List<Statement>()
  var is_above_sac = false
  for i, next in statements {
    if i == 0 or statements[i - 1].is_list() {
      is_above_sac = statements[i..].first_where(it => it.is_list())?.is_counted == true
    }

    if begins_channel(current, statements[i..], is_above_sac) {
      channels.push(replace(edit current, []))
    }

    current.push(next)
  }

  channels.push(current)
  channels
}

// `is_above_sac` is whether the first list in `rest` is a SAC file's.
fn begins_channel(current: [Statement], rest: [Statement], is_above_sac: Bool) -> Bool {
  next = rest[0]
  if next.field is :gain | :unknown or next.is_addition { return false }
  is_repeated = current.any(it => {
    it.field == next.field and not it.is_addition and (it.field != :name or it.label == next.label)
  })

  has_roots = current.any(it => it.is_list())
  if is_repeated and (next.is_calibration() or is_calibrated(current)) {
    // Lines above a SAC file's first list are that file's too.
    if is_sheet(current) and (has_roots or not is_above_sac) { return true }
    if next.is_calibration() { return false }
  }

  if is_repeated and not has_roots {
    fail unreadable(
      next.line,
      "This value has been given already. {find_lack(current) else ""}".trim(),
    )
  }

  has_roots and (is_repeated or next.keyword() == "network" or borders_other_input(current, rest))
}

// A barometer needn't repeat its neighbor's fields, and neither may get the other's.
fn borders_other_input(current: [Statement], rest: [Statement]) -> Bool {
  list_at = rest.find_where(it => it.is_list()) else return false
  (header, is_leaving) = (rest[..list_at], current.any(it => it.names_other_input()))
  if rest[0].is_header {
    // A header that has NETWORK begins there.
    return (is_leaving or header.any(it => it.names_other_input()))
      and header.all(it => it.keyword() != "network")
  }

  // It's whole once it has POLES and CONSTANT, unless its own ZEROS has been put last.
  is_whole = current.any(it => it.field == :poles) and current.any(it => it.field == :constant)
  is_leaving and is_whole and (rest[0].field != :zeros or rest.get(1)?.field == Field.poles)
}
