// What can be wrong with a channel whose poles are sound and whose numbers agree. Any of these
// holds back the all-clear, marks the channel as needing a look, and keeps it from being a
// reference.
import ./checks { Total, wrong_signs }
import ./description { Description }

// To add one, have `find_fault` find it, and the compiler will ask for its certainty and its words.
// The claims of `judge` and `assess` keep their own lists, and a download's remarks do too.
pub type Fault =
  | wrong_sign(Total)
  | mixed_labels
  | partly_read(line: Int)
  | gainless_stage(number: Int)

// A certain fault is in what the file says. The others are in what it may have left out.
pub table is_certain(fault: Fault) -> Bool {
  :wrong_sign(_) or :mixed_labels       => true
  :partly_read(_) or :gainless_stage(_) => false
}

// Returns the one to speak of first, so the certain ones have to come before the others.
pub fn find_fault(channel: Description) -> Fault? {
  if wrong_signs(channel).first() is some(total) { return Fault.wrong_sign(total) }
  found_in_reading(channel)
}

pub fn found_in_reading(channel: Description) -> Fault? {
  if channel.has_mixed_labels { return Fault.mixed_labels }
  if channel.unread_lines.first() is some(line) { return Fault.partly_read(line) }
  if channel.gainless_stages.first() is some(number) { return Fault.gainless_stage(number) }
  none
}
