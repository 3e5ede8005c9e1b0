// What's in one of the two text boxes, and the channel that's chosen from it.
import ./reading/reader
import ./rules/contents { Contents }
import ./rules/description { Description }
import ./saving { TextBox }

// Change one through session.stet, which also forgets the choices that rested on it.
pub helper entry_in(text_box: TextBox) {
  pub live box = text_box
  pub var text: Text = saving.first_text(text_box)
  pub var is_unsaved = false
  var chosen_index = 0

  pub live reading = reader.read(@text)
  pub live whole = if @reading is :readable(found) { found } else { Contents {} }
  pub live channels = @whole.channels

  // An edit can take away the channel that was chosen.
  pub live index = if @chosen_index < @channels.size { @chosen_index } else { 0 }
  pub live channel: Description? = @channels.get(@index)
  pub live flags = @channel?.flags() else []
  pub live flagged_roots = @channel.map(it => @flags.map(flag => it.flagged_root(flag))) else []

  pub fn set_text(typed: Str) {
    @text = typed
    @is_unsaved = saving.is_worth_keeping(text_box, typed) and not saving.save(text_box, typed)
  }

  pub fn choose(index: Int) { @chosen_index = index }
}
