// Keeps the person's own text in the browser. Each tab has a copy, so that two can hold two files
// side by side, and a new tab starts from the latest.
import page
import ./examples { Example }

// The two boxes that take a text.
pub table TextBox | storage_key: Str {
  file            | "response"
  reference       | "reference"
}

// With nothing saved, the file's box opens on an example, and the reference's is blank.
pub fn first_text(box: TextBox) -> Text {
  if restore(box) is some(text) { return text }
  if box == :file { return Example.hertz.contents() }

  // That blank is kept, or a reload would bring in a reference that another tab was given.
  _ = save_in(:session, box, "")
  ""
}

fn restore(box: TextBox) -> Text? {
  text = Storage.get(:session, box.storage_key) else try Storage.get(:local, box.storage_key)
  _ = Storage.set(:session, box.storage_key, text)
  text
}

// An example that's only being looked at mustn't take the place of the person's own text.
pub fn is_worth_keeping(box: TextBox, text: Str) -> Bool {
  not (box == :file and examples.is_example(text))
}

// Returns whether the text will outlast this tab.
pub fn save(box: TextBox, text: Str) -> Bool {
  _ = save_in(:session, box, text)
  save_in(:local, box, text)
}

fn save_in(area: page.StorageArea, box: TextBox, text: Str) -> Bool {
  if Storage.set(area, box.storage_key, text) { return true }

  // If there's no room for this text, an older one mustn't come back in its place.
  _ = Storage.set(area, box.storage_key, none)
  false
}
