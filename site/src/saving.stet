// Keeps the person's own text in the browser. Each tab has a copy, so that two can hold two files
// side by side, and a new tab starts from the latest.
import page

const storage_key = "response"

pub fn restore() -> Text? {
  text = Storage.get(:session, storage_key) else try Storage.get(:local, storage_key)
  _ = Storage.set(:session, storage_key, text)
  text
}

// Returns whether the text will outlast this tab.
pub fn save(text: Str) -> Bool {
  _ = save_in(:session, text)
  save_in(:local, text)
}

fn save_in(area: page.StorageArea, text: Str) -> Bool {
  if Storage.set(area, storage_key, text) { return true }

  // If there's no room for this text, an older one mustn't come back in its place.
  _ = Storage.set(area, storage_key, none)
  false
}
