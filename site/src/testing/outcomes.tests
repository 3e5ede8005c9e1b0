// What the page would make of a text, worked out with no page.
import ../reading/numbers { Unreadable }
import ../reading/reader
import ../rules/causes { Cause }
import ../rules/checks
import ../rules/comparison { Band, Baseline }
import ../rules/contents { Contents }
import ../rules/description { Description }
import ../rules/explanations
import ../rules/judgment { Judgment }
import ../rules/reference { Reference, assess }
import ../sac_writer
import ../wording/headlines
import ../wording/remarks

pub const all_clear = "This response agrees with itself."
pub const all_clear_with_reference = "This response agrees with itself and with the reference."

pub fn contents_of(text: Str) -> Contents {
  :readable(whole) = reader.read(text) else panic("It should be read.")
  whole
}

// The page opens on a text's first channel, and so do the helpers below.
pub fn channel(text: Str) -> Description { contents_of(text).channels[0] }

pub fn only_channel(text: Str) -> Description {
  [file] = contents_of(text).channels else panic("There should be one channel.")
  file
}

pub fn is_refused(text: Str) -> Bool { reader.read(text) is :unreadable(_) }

pub fn refusal(text: Str) -> Unreadable {
  :unreadable(problem) = reader.read(text) else panic("It should be refused.")
  problem
}

// What the reference box comes to, with this text in it.
pub fn reference_from(text: Str, low: F64? = 0.01, high: F64? = 10.0, index: Int = 0) -> Reference {
  assess(text, reader.read(text), index, low, high)
}

pub fn baseline_of(text: Str) -> Baseline {
  Baseline { response: channel(text), band: Band { low: 0.01, high: 10.0 } }
}

pub fn judgment_beside(text: Str, given: Reference) -> Judgment {
  whole = contents_of(text)
  judgment.judge(whole.channels[0], whole, none, reference: given)
}

pub fn judgment_of(text: Str, reference: Str = "") -> Judgment {
  judgment_beside(text, reference_from(reference))
}

pub fn is_cleared(text: Str) -> Bool { judgment_of(text) == :sound }

pub fn headline(text: Str, reference: Str = "") -> Text {
  headlines.headline(judgment_of(text, reference: reference))
}

// The file for displacement, with no explanation switched on.
pub fn written(text: Str) -> Text {
  file = channel(text)
  lines = remarks.remarks_on(file, checks.run_checks(file, none), none, :blank)
  sac_writer.write(file, :displacement, lines)
}

// Whether the curve is this high at that frequency, to within 0.2%.
pub fn has_height(file: Description, height: F64, hertz: F64 = 1.0) -> Bool {
  (file.transfer().amplitude(hertz) / height).is_near(1.0, 0.002)
}

pub fn best_guess(file: Description) -> List<Cause> {
  explanations.diagnose(file, none).suggested.first()?.causes else []
}
