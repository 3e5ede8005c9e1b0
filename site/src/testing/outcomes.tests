// What the page would make of a text's first channel, worked out with no page.
import ../reading/numbers { Unreadable }
import ../reading/reader
import ../rules/checks
import ../rules/contents { Contents }
import ../rules/description { Description }
import ../rules/judgment
import ../sac_writer
import ../wording/headlines
import ../wording/remarks

pub const all_clear = "This response agrees with itself."

pub fn channel(text: Str) -> Description { read(text).channels[0] }

pub fn is_refused(text: Str) -> Bool { reader.read(text) is :unreadable(_) }

pub fn refusal(text: Str) -> Unreadable {
  :unreadable(problem) = reader.read(text) else panic("It should be refused.")
  problem
}

pub fn headline(text: Str) -> Text {
  headlines.headline(judgment.judge(channel(text), read(text), none))
}

// The file for displacement, with no explanation switched on.
pub fn written(text: Str) -> Text {
  file = channel(text)
  lines = remarks.remarks_on(file, checks.run_checks(file, none), none, :blank)
  sac_writer.write(file, :displacement, lines)
}

// Whether the curve is this high at that frequency, to within 0.2%.
pub fn has_height(file: Description, height: F64, hertz: F64 = 1.0) -> Bool {
  (file.transfer().amplitude(hertz) / height).is_near(1.0, 0.002)
}

pub fn read(text: Str) -> Contents {
  :readable(whole) = reader.read(text) else panic("It should be read.")
  whole
}

pub fn only_channel(text: Str) -> Description {
  [file] = read(text).channels else panic("There should be one channel.")
  file
}
