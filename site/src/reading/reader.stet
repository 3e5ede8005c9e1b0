import ../rules/contents { Contents }
import ./numbers { Unreadable, max_count }
import ./plain
import ./resp
import ./station_xml

pub type Reading = readable(Contents) | unreadable(Unreadable)

const byte_order_mark = "\u{feff}"

// Works out which format the text is in, and reads each of its channels.
pub fn read(pasted: Str) -> Reading {
  whole = read_contents(tidy(pasted)) catch problem { return :unreadable(problem) }
  if is_too_large(whole) { return :unreadable(numbers.too_many()) }
  :readable(whole)
}

fn is_too_large(whole: Contents) -> Bool {
  whole.channels.any(
    it => [it.zeros.size, it.poles.size, it.gains.size].any(size => size > max_count)
  ) or whole.unplotted.any(stage => max(stage.zeros.size, stage.poles.size) > max_count)
}

// Text that's copied from a PDF has its own minus signs and spaces. A line that ends in a bare
// carriage return has to end, or a comment on it would swallow the next.
fn tidy(pasted: Str) -> Text {
  pasted
    .replace(byte_order_mark, "")
    .replace("−", "-")
    .replace("–", "-")
    .replace("\u{a0}", " ")
    .replace("\r\n", "\n")
    .replace("\r", "\n")
}

fn read_contents(text: Str) -> Contents {
  if station_xml.recognizes(text) { return station_xml.read(text) }
  if resp.recognizes(text) { resp.read(text) } else { plain.read(text) }
}
