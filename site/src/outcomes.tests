// What the page would make of a text's first channel, worked out with no page.
import ./reading/numbers { Unreadable }
import ./reading/reader
import ./reference_samples { read }
import ./rules/checks
import ./rules/description { Description }
import ./rules/judgment
import ./sac_writer
import ./wording/headlines
import ./wording/remarks

pub const all_clear = "This response agrees with itself."

// A sound 30 s sensor, of 6×10⁸ counts per m/s.
pub const broadband = """
  Zeros (Hz): 0, 0
  Poles (Hz): -0.02356 ± 0.02356j, -80, -160, -180
  A0: 2304000 at 1 Hz
  Sensor gain: 1500 V/(m/s)
  Digitizer gain: 400000 counts/V
  """

pub fn channel(text: Str) -> Description { read(text).channels[0] }

pub fn is_refused(text: Str) -> Bool { reader.read(text) is :unreadable(_) }

pub fn refusal(text: Str) -> Unreadable {
  :unreadable(problem) = reader.read(text) else panic("It should be refused.")
  problem
}

pub fn headline(text: Str) -> Text {
  headlines.headline(judgment.judge(channel(text), read(text), none))
}

// The file for displacement, with no explanation switched on.
pub fn written(text: Str) -> Text {
  file = channel(text)
  lines = remarks.remarks_on(file, checks.run_checks(file, none), none, :blank)
  sac_writer.write(file, :displacement, lines)
}

// Whether the curve is this high at that frequency, to within 0.2%.
pub fn has_height(file: Description, height: F64, hertz: F64 = 1.0) -> Bool {
  (file.transfer().amplitude(hertz) / height).is_near(1.0, 0.002)
}
