// What the person has entered and chosen, and all that follows from it.
import ./entry { entry_in }
import ./observation
import ./rules/bends { Bend, find_bends }
import ./rules/causes { Cause }
import ./rules/checks
import ./rules/description { Description }
import ./rules/explanations { Diagnosis }
import ./rules/reference { assess }
import ./rules/transfer { Motion }
import ./saving { TextBox }

pub live file_entry = entry_in(:file)
pub live reference_entry = entry_in(:reference)

var chosen_motion: Motion? = none
pub var bend_index: Int? = none
pub var band_low: F64? = 0.01
pub var band_high: F64? = 10.0

// This is empty until the person switches an explanation on.
var chosen_causes: List<Cause> = []

pub live file: Description? = @file_entry.channel
pub live motion = @chosen_motion else @file?.gain_motion else Motion.velocity
pub live all_bends = @file.map(it => find_bends(it)) else []
pub live bend: Bend? = if @bend_index is some(index) { @all_bends.get(index) } else { none }

pub live reference = assess(
  @reference_entry.text, @reference_entry.reading, @reference_entry.index, @band_low, @band_high,
)

pub live baseline = @reference.baseline()

pub live results =
  @file.map(it => checks.run_checks(it, observation.measurement(it), baseline: @baseline)) else []

pub live is_consistent = @results.all(check => check.agrees())

pub live is_unlike_reference =
  @results.any(check => check.subject == :reference and not check.agrees())

pub live diagnosis = @file.map(
  it => explanations.diagnose(it, observation.measurement(it), baseline: @baseline)
) else Diagnosis {}

// The explanation that's being tried. Even the only one that fits may fit by chance, so none is
// tried unasked.
pub live trial = @diagnosis.suggested.first_where(it => it.causes == @chosen_causes)

pub fn text_in(box: TextBox) -> Text {
  if box == :file { @file_entry.text } else { @reference_entry.text }
}

pub fn set_text(box: TextBox, typed: Str) {
  if box == :file { @file_entry.set_text(typed) } else { @reference_entry.set_text(typed) }
  forget_picks(box)
}

pub fn choose_channel(box: TextBox, index: Int) {
  if box == :file { @file_entry.choose(index) } else { @reference_entry.choose(index) }
  forget_picks(box)
  if box == :file { observation.clear() }
}

// Choices that were made for one text mean nothing for the next.
pub fn load(box: TextBox, contents: Str) {
  set_text(box, contents)
  choose_channel(box, 0)
  if box == :file { @chosen_motion = none }
}

// An explanation rests on both texts, but a bend is the file's alone.
fn forget_picks(box: TextBox) {
  @chosen_causes = []
  if box == :file { @bend_index = none }
}

pub fn set_band(low: F64?, high: F64?) {
  (@band_low, @band_high) = (low, high)
  @chosen_causes = []
}

pub fn toggle_bend(index: Int) {
  @bend_index = if @bend_index == index { none } else { index }
}

pub fn is_flagged(bend: Bend) -> Bool {
  bend.roots.any(root => @file_entry.flagged_roots.has(root))
}

pub fn try_out(causes: List<Cause>) { @chosen_causes = causes }

pub fn choose_motion(chosen: Motion) { @chosen_motion = chosen }
