// Replacing the whole text, by an example or a file, in a way that can be taken back.
import widgets/toasts
import ./saving { TextBox }
import ./session

// A response is far smaller than this, so a larger file is a whole network's, or a recording.
const max_megabytes = 2

pub action replace_text(box: TextBox, contents: Text) {
  overlap if running

  // Undo replaces the text too, so it can be taken back in its turn.
  var next = contents
  loop {
    previous = session.text_in(box)
    session.load(box, next)
    if previous.is_blank() or not saving.is_worth_keeping(box, previous) { return }
    message = "Your {if box == :file { "text" } else { "reference" }} was replaced."
    if not await toasts.show_with_button(message, "Undo") { return }
    next = previous
  }
}

pub action open_file(box: TextBox, file: File) {
  restart if running for box

  if Files.size(file) > max_megabytes * 1_000_000 {
    toasts.show("That file is over {max_megabytes} MB. Export just the one station.", kind: :error)
  } else if await Files.read_bytes(file) is some(bytes) and not bytes.has(0) {
    // Older files have Latin-1 in their comments, which needn't stop them from being read.
    replace_text(box, bytes.utf8_lossy())
  } else {
    toasts.show("That file couldn't be read as text.", kind: :error)
  }
}
