import ../rules/description { Description }
import ./numbers { Unreadable, max_count }
import ./plain
import ./resp
import ./station_xml

pub type Reading = channels(List<Description>) | unreadable(Unreadable)

const byte_order_mark = "\u{feff}"

// Works out which format the text is in, and reads each of its channels.
pub fn read(pasted: Str) -> Reading {
  // Text that's copied from a PDF has its own minus signs and spaces.
  text =
    pasted.replace(byte_order_mark, "").replace("−", "-").replace("–", "-").replace("\u{a0}", " ")
  channels = read_channels(text) catch problem { return :unreadable(problem) }
  if channels.any(
    it => [it.zeros.size, it.poles.size, it.gains.size].any(size => size > max_count)
  ) {
    return :unreadable(
      numbers.unreadable(
        1,
        "A channel can have at most {max_count} each of poles, zeros and gains.",
      )
    )
  }

  :channels(channels)
}

fn read_channels(text: Str) -> List<Description> {
  if station_xml.recognizes(text) { return station_xml.read(text) }
  if resp.recognizes(text) { resp.read(text) } else { plain.read(text) }
}
