// What the person has entered and chosen, and all that follows from it.
import ./examples { Example }
import ./observation
import ./reading/reader
import ./rules/bends { Bend, find_bends }
import ./rules/causes { Cause }
import ./rules/checks
import ./rules/contents { Contents }
import ./rules/description { Description }
import ./rules/explanations { Diagnosis }
import ./rules/transfer { Motion }
import ./saving

pub var text: Text = saving.restore() else Example.hertz.contents()
pub var is_unsaved = false
var chosen_channel = 0
var chosen_motion: Motion? = none
pub var bend_index: Int? = none

// This is empty until the person switches an explanation on.
var chosen_causes: List<Cause> = []

pub live reading = reader.read(@text)
pub live whole = if @reading is :readable(found) { found } else { Contents {} }
pub live channels = @whole.channels
pub live channel_index = if @chosen_channel < @channels.size { @chosen_channel } else { 0 }
pub live file: Description? = @channels.get(@channel_index)
pub live motion = @chosen_motion else @file?.gain_motion else Motion.velocity
pub live flagged = @file?.flags() else []
pub live flagged_roots = @file.map(it => @flagged.map(flag => it.flagged_root(flag))) else []
pub live all_bends = @file.map(it => find_bends(it)) else []
pub live bend: Bend? = if @bend_index is some(index) { @all_bends.get(index) } else { none }
pub live results = @file.map(it => checks.run_checks(it, observation.measurement(it))) else []
pub live is_consistent = @results.all(check => check.agrees())

pub live diagnosis = @file.map(it => explanations.diagnose(it, observation.measurement(it)))
  else Diagnosis {}

// The explanation that's being tried. Even the only one that fits may fit by chance, so none is
// tried unasked.
pub live trial = @diagnosis.suggested.first_where(it => it.causes == @chosen_causes)

pub fn set_text(typed: Str) {
  @text = typed
  forget_picks()

  // An example isn't saved, since it would take the place of the person's own text.
  @is_unsaved = not examples.is_example(typed) and not saving.save(typed)
}

fn forget_picks() {
  @chosen_causes = []
  @bend_index = none
}

// Choices that were made for one file mean nothing for the next.
pub fn load(contents: Str) {
  set_text(contents)
  choose_channel(0)
  @chosen_motion = none
}

pub fn choose_channel(index: Int) {
  @chosen_channel = index
  forget_picks()
  observation.clear()
}

pub fn toggle_bend(index: Int) {
  @bend_index = if @bend_index == index { none } else { index }
}

pub fn is_flagged(bend: Bend) -> Bool { bend.roots.any(root => @flagged_roots.has(root)) }

pub fn try_out(causes: List<Cause>) { @chosen_causes = causes }

pub fn choose_motion(chosen: Motion) { @chosen_motion = chosen }
