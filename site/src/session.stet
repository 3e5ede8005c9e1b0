// What the person has entered and chosen, and all that follows from it.
import ./examples { Example }
import ./reading/reader
import ./rules/checks
import ./rules/description { Description }
import ./rules/transfer { Motion }

pub var text: Text = Example.hertz.contents()
var chosen_channel = 0
var chosen_motion: Motion? = none

pub live reading = reader.read(@text)
pub live channels: List<Description> = if @reading is :channels(found) { found } else { [] }
pub live channel_index = if @chosen_channel < @channels.size { @chosen_channel } else { 0 }
pub live file: Description? = @channels.get(@channel_index)
pub live motion = @chosen_motion else @file?.gain_motion else Motion.velocity
pub live flagged = @file?.flags() else []
pub live results = @file.map(it => checks.run_checks(it, none)) else []

pub fn set_text(typed: Str) { @text = typed }

// Choices that were made for one file mean nothing for the next.
pub fn load(contents: Str) {
  set_text(contents)
  @chosen_channel = 0
  @chosen_motion = none
}

pub fn choose_channel(index: Int) { @chosen_channel = index }

pub fn choose_motion(chosen: Motion) { @chosen_motion = chosen }
