import test_tabs { becomes_true, css, open_tab }
import ./examples { Example }
import ./testing/browsing { editor, open_with }
import ./testing/samples { listed_geophone }

with test_tabs

test "pasted text outlasts a reload, and comes back after a wrong click" {
  tab = open_with(listed_geophone)
  tab.reload()
  expect tab.value(editor) == listed_geophone
  tab.click(each("Missing zero", "Clear"))
  tab.click("Gain twice")
  tab.click("Undo")
  expect tab.value(editor) == listed_geophone
    and tab.is_visible("This response agrees with itself.")
}

test "a dropped file is read, unless it isn't text or is too large" {
  tab = open_tab("/")
  tab.add_file("sensor.txt", "text/plain", listed_geophone.bytes)
  tab.add_file("day.mseed", "application/octet-stream", [1, 0, 255])
  tab.add_file("network.xml", "text/xml", " ".repeat(2_000_001).bytes)
  tab.drop_files(css(".source .drop-zone"), ["sensor.txt"])
  expect becomes_true(2s, () => tab.value(editor) == listed_geophone)
  tab.drop_files(css(".source .drop-zone"), ["day.mseed"])
  expect becomes_true(2s, () => tab.is_visible("That file couldn't be read as text."))
  tab.drop_files(css(".source .drop-zone"), ["network.xml"])
  expect tab.is_visible("That file is over 2 MB. Export just the one station.")
  expect tab.value(editor) == listed_geophone
}

test "a bad pole is flagged even in a channel that isn't showing" {
  tab = open_with("{listed_geophone}\nZeros: 0\nPoles: 5")
  expect tab.is_visible("Poles or zeros are flagged in 1 of them.")
  expect tab.texts(css(".tone-bad h2")) == ["Poles or zeros are flagged elsewhere in this file."]
  tab.type("Channel", "2. Unnamed (flagged)")
  expect tab.texts(css(".flags .badge")) == ["Unstable pole"]
  tab.type(editor, listed_geophone)
  expect tab.is_visible("This response agrees with itself.")
}

test "the old sensor's epoch doesn't clear a file in which the new sensor's is wrong" {
  new_epoch = Example.gain_twice.contents()
  tab = open_with(new_epoch.replace("7.29E+10", "2.28E+09").replace("2026", "2019") + new_epoch)
  expect tab.texts(css(".tone-unsure h2"))
    == ["Another channel or epoch in this file needs a look."]
  expect tab.texts(css(".channel-picker option"))
    == ["1. XX.KWAH.00.EHZ, from 2019.318", "2. XX.KWAH.00.EHZ, from 2026.318 (needs a look)"]
}

test "Undo doesn't lose what's been typed since" {
  tab = open_with("Poles: -1")
  tab.click("Clear")
  tab.paste(editor, "Poles: -2")
  tab.click("Undo")
  expect tab.value(editor) == "Poles: -1"
  tab.click("Undo")
  expect tab.value(editor) == "Poles: -2"
}

test "a sheet isn't lost by looking at an example" {
  tab = open_with("Poles: -1")
  tab.click("Gain twice")
  tab.reload()
  expect tab.value(editor) == "Poles: -1"
}

test "the page says when it can't keep the text" {
  warning = "This browser can't keep this text, so copy it before you leave."
  tab = open_with("Poles: -1")
  expect not tab.is_visible(warning)
  tab.set_storage_full(true)
  tab.type(editor, "Poles: -20")
  expect tab.is_visible(warning)
}

test "after a reload each tab has its own text, whatever either has done" {
  set_time_limit(120s)
  tabs = [open_with("Poles: -1"), open_with("Poles: -2")]
  var own: List<Text> = ["Poles: -1", "Poles: -2"]
  for step in ["Gain twice", "type", "Clear"] {
    for i, tab in tabs {
      if step == "type" {
        own[i] = "Zeros: {i}"
        tab.type(editor, own[i])
      } else {
        if step == "Clear" { own[i] = "" }
        tab.click(step)
      }

      for j, other in tabs {
        other.reload()
        expect other.value(editor) == own[j]
      }
    }
  }
}

test "a new tab opens on the latest text, and keeps it when another moves on" {
  first = open_with("Poles: -1")
  second = open_tab("/")
  first.type(editor, "Poles: -2")
  second.reload()
  expect second.value(editor) == "Poles: -1"
}
