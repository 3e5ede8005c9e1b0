// Keeps the person's own text in the browser. Each tab has a copy, so that two can hold two files
// side by side, and a new tab starts from the latest.
import page

// The two boxes that take a text.
pub table TextBox | storage_key: Str {
  file            | "response"
  reference       | "reference"
}

pub fn restore(box: TextBox) -> Text? {
  text = Storage.get(:session, box.storage_key) else try Storage.get(:local, box.storage_key)
  _ = Storage.set(:session, box.storage_key, text)
  text
}

// A blank is kept too, or a reload would bring in a reference that another tab was given.
pub fn restore_reference() -> Text {
  if restore(:reference) is some(text) { return text }
  _ = save_in(:session, :reference, "")
  ""
}

// Returns whether the text will outlast this tab.
pub fn save(box: TextBox, text: Str) -> Bool {
  _ = save_in(:session, box, text)
  save_in(:local, box, text)
}

fn save_in(area: page.StorageArea, box: TextBox, text: Str) -> Bool {
  if Storage.set(area, box.storage_key, text) { return true }

  // If there's no room for this text, an older one mustn't come back in its place.
  _ = Storage.set(area, box.storage_key, none)
  false
}
