// What the person has entered and chosen, and all that follows from it.
import ./examples { Example }
import ./observation
import ./reading/reader
import ./rules/bends { Bend, find_bends }
import ./rules/causes { Cause }
import ./rules/checks
import ./rules/contents { Contents }
import ./rules/description { Description }
import ./rules/explanations { Diagnosis }
import ./rules/reference { assess }
import ./rules/transfer { Motion }
import ./saving { TextBox }

pub var text: Text = saving.restore(:file) else Example.hertz.contents()
pub var is_unsaved = false
var chosen_channel = 0
var chosen_motion: Motion? = none
pub var bend_index: Int? = none

pub var reference_text: Text = saving.restore_reference()
pub var is_reference_unsaved = false
var chosen_reference_channel = 0
pub var band_low: F64? = 0.01
pub var band_high: F64? = 10.0

// This is empty until the person switches an explanation on.
var chosen_causes: List<Cause> = []

pub live reading = reader.read(@text)
pub live whole = if @reading is :readable(found) { found } else { Contents {} }
pub live channels = @whole.channels
pub live channel_index = if @chosen_channel < @channels.size { @chosen_channel } else { 0 }
pub live file: Description? = @channels.get(@channel_index)
pub live motion = @chosen_motion else @file?.gain_motion else Motion.velocity
pub live flagged = @file?.flags() else []
pub live flagged_roots = @file.map(it => @flagged.map(flag => it.flagged_root(flag))) else []
pub live all_bends = @file.map(it => find_bends(it)) else []
pub live bend: Bend? = if @bend_index is some(index) { @all_bends.get(index) } else { none }

pub live reference_reading = reader.read(@reference_text)
pub live reference_whole = if @reference_reading is :readable(found) { found } else { Contents {} }

pub live reference_index = if @chosen_reference_channel < @reference_whole.channels.size {
  @chosen_reference_channel
} else {
  0
}

pub live reference_channel: Description? = @reference_whole.channels.get(@reference_index)

pub live reference =
  assess(@reference_text, @reference_reading, @reference_index, @band_low, @band_high)

pub live baseline = @reference.baseline()

pub live results =
  @file.map(it => checks.run_checks(it, observation.measurement(it), baseline: @baseline)) else []

pub live is_consistent = @results.all(check => check.agrees())

pub live is_unlike_reference =
  @results.any(check => check.subject == :reference and not check.agrees())

pub live diagnosis = @file.map(
  it => explanations.diagnose(it, observation.measurement(it), baseline: @baseline)
) else Diagnosis {}

// The explanation that's being tried. Even the only one that fits may fit by chance, so none is
// tried unasked.
pub live trial = @diagnosis.suggested.first_where(it => it.causes == @chosen_causes)

pub fn text_in(box: TextBox) -> Text {
  if box == :file { @text } else { @reference_text }
}

pub fn set_text(box: TextBox, typed: Str) {
  match box {
    :file => {
      @text = typed
      forget_picks()

      // An example isn't saved, since it would take the place of the person's own text.
      @is_unsaved = not examples.is_example(typed) and not saving.save(box, typed)
    }
    :reference => {
      @reference_text = typed
      @chosen_causes = []
      @is_reference_unsaved = not saving.save(box, typed)
    }
  }
}

fn forget_picks() {
  @chosen_causes = []
  @bend_index = none
}

// Choices that were made for one file mean nothing for the next.
pub fn load(box: TextBox, contents: Str) {
  set_text(box, contents)
  match box {
    :file => {
      choose_channel(0)
      @chosen_motion = none
    }
    :reference => choose_reference_channel(0)
  }
}

pub fn choose_channel(index: Int) {
  @chosen_channel = index
  forget_picks()
  observation.clear()
}

pub fn choose_reference_channel(index: Int) {
  @chosen_reference_channel = index
  @chosen_causes = []
}

pub fn set_band(low: F64?, high: F64?) {
  (@band_low, @band_high) = (low, high)
  @chosen_causes = []
}

pub fn toggle_bend(index: Int) {
  @bend_index = if @bend_index == index { none } else { index }
}

pub fn is_flagged(bend: Bend) -> Bool { bend.roots.any(root => @flagged_roots.has(root)) }

pub fn try_out(causes: List<Cause>) { @chosen_causes = causes }

pub fn choose_motion(chosen: Motion) { @chosen_motion = chosen }
