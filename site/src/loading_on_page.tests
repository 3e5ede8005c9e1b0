import test_tabs { becomes_true, css, open_tab }
import ./page_helpers { editor, geophone, open_with }

with test_tabs

test "pasted text outlasts a reload, and comes back after a wrong click" {
  tab = open_with(geophone)
  tab.reload()
  expect tab.value(editor) == geophone
  tab.click(each("Missing zero", "Clear"))
  tab.click("Gain twice")
  tab.click("Undo")
  expect tab.value(editor) == geophone and tab.is_visible("This response agrees with itself.")
}

test "a dropped file is read, unless it isn't text or is too large" {
  tab = open_tab("/")
  tab.add_file("sensor.txt", "text/plain", geophone.bytes)
  tab.add_file("day.mseed", "application/octet-stream", [1, 0, 255])
  tab.add_file("network.xml", "text/xml", " ".repeat(2_000_001).bytes)
  tab.drop_files(css(".drop-zone"), ["sensor.txt"])
  expect becomes_true(2s, () => tab.value(editor) == geophone)
  tab.drop_files(css(".drop-zone"), ["day.mseed"])
  expect becomes_true(2s, () => tab.is_visible("That file couldn't be read as text."))
  tab.drop_files(css(".drop-zone"), ["network.xml"])
  expect tab.is_visible("That file is over 2 MB. Export just the one station.")
  expect tab.value(editor) == geophone
}

test "a bad pole is flagged even in a channel that isn't showing" {
  tab = open_with("{geophone}\nZeros: 0\nPoles: 5")
  expect tab.is_visible("Poles or zeros are flagged in 1 of them.")
  expect tab.texts(css(".tone-bad h2")) == ["Poles or zeros are flagged elsewhere in this file."]
  tab.type("Channel", "2. Unnamed (flagged)")
  expect tab.texts(css(".flags .badge")) == ["Unstable pole"]
  tab.type(editor, geophone)
  expect tab.is_visible("This response agrees with itself.")
}
