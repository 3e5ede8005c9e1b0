// Giving the page a file or a reference, and what becomes of its text.
import test_tabs { becomes_true, css, open_tab, role }
import ../examples { Example }
import ../testing/browsing { editor, open_both, open_with, reference_editor }
import ../testing/outcomes { all_clear_with_reference }
import ../testing/samples { listed_geophone, old_sensor, station_sac, station_sheet }

with test_tabs

test "text that can't be read gets a reason, and no stale curve" {
  tab = open_with("POLES 1\n-0,5 0")
  expect tab.has_text(role(:alert), "Line 2: A comma between digits")
  expect tab.count(css(".chart")) == 0
  tab.type(editor, "Selamat pagi")
  expect tab.is_visible("No poles or zeros were found in this text.")
  tab.type(editor, "")
  expect tab.count(css(".alert")) == 0 and tab.is_visible("What you can paste")
  tab.click("Nothing wrong")
  expect tab.value(editor).starts_with("Name: A 30 s") and tab.count(css(".chart")) == 1
}

test "the welcome shows how to type a natural frequency and a damping" {
  tab = test_tabs.open_tab("/")
  tab.click("Clear")
  for line in ["Natural frequency: 1 Hz", "Natural period: 1 s", "Damping: 0.6", "Damping: 60%"] {
    expect tab.has_text(css(".results"), line)
  }
}

test "pasted text outlasts a reload, and comes back after a wrong click" {
  tab = open_with(listed_geophone)
  tab.reload()
  expect tab.value(editor) == listed_geophone
  tab.click(each("Missing zero", "Clear"))
  tab.click("Gain twice")
  tab.click("Undo")
  expect tab.value(editor) == listed_geophone
    and tab.is_visible("This response agrees with itself.")
}

test "a dropped file is read, unless it isn't text or is too large" {
  tab = open_tab("/")
  tab.add_file("sensor.txt", "text/plain", listed_geophone.bytes)
  tab.add_file("day.mseed", "application/octet-stream", [1, 0, 255])
  tab.add_file("network.xml", "text/xml", " ".repeat(2_000_001).bytes)
  tab.drop_files(css(".source .drop-zone"), ["sensor.txt"])
  expect becomes_true(2s, () => tab.value(editor) == listed_geophone)
  tab.drop_files(css(".source .drop-zone"), ["day.mseed"])
  expect becomes_true(2s, () => tab.is_visible("That file couldn't be read as text."))
  tab.drop_files(css(".source .drop-zone"), ["network.xml"])
  expect tab.is_visible("That file is over 2 MB. Export just the one station.")
  expect tab.value(editor) == listed_geophone
}

test "Undo doesn't lose what's been typed since" {
  tab = open_with("Poles: -1")
  tab.click("Clear")
  tab.paste(editor, "Poles: -2")
  tab.click("Undo")
  expect tab.value(editor) == "Poles: -1"
  tab.click("Undo")
  expect tab.value(editor) == "Poles: -2"
}

test "a sheet isn't lost by looking at an example" {
  tab = open_with("Poles: -1")
  tab.click("Gain twice")
  tab.reload()
  expect tab.value(editor) == "Poles: -1"
}

test "the page says when it can't keep the text" {
  warning = "This browser can't keep this text, so copy it before you leave."
  tab = open_with("Poles: -1")
  expect not tab.is_visible(warning)
  tab.set_storage_full(true)
  tab.type(editor, "Poles: -20")
  expect tab.is_visible(warning)
}

test "after a reload each tab has its own text, whatever either has done" {
  set_time_limit(120s)
  tabs = [open_with("Poles: -1"), open_with("Poles: -2")]
  var own: List<Text> = ["Poles: -1", "Poles: -2"]
  for step in ["Gain twice", "type", "Clear"] {
    for i, tab in tabs {
      if step == "type" {
        own[i] = "Zeros: {i}"
        tab.type(editor, own[i])
      } else {
        if step == "Clear" { own[i] = "" }
        tab.click(step)
      }

      for j, other in tabs {
        other.reload()
        expect other.value(editor) == own[j]
      }
    }
  }
}

test "a new tab opens on the latest text, and keeps it when another moves on" {
  first = open_with("Poles: -1")
  second = open_tab("/")
  first.type(editor, "Poles: -2")
  second.reload()
  expect second.value(editor) == "Poles: -1"
}

test "a reference stays through a reload and a change of file, until it's cleared" {
  set_time_limit(300s)
  tab = open_both(station_sac, station_sheet)
  expect tab.texts(css(".tone-good h2")) == [all_clear_with_reference]
  tab.reload()
  expect tab.texts(css(".tone-good h2")) == [all_clear_with_reference]
  tab.click("Clear the reference")
  expect tab.texts(css(".tone-good h2")) == ["This response agrees with itself."]
  tab.click("Undo")
  expect tab.value(editor) == station_sac and tab.is_visible(all_clear_with_reference)
  for button in ["Gain twice", "Clear"] {
    tab.click(button)
    expect tab.value(reference_editor) == station_sheet
  }
}

test "a reference is kept even if it's an example's text, and the page says if it can't be" {
  set_time_limit(300s)
  warning = "This browser can't keep this text, so copy it before you leave."
  tab = open_both(station_sac, Example.sound.contents())
  tab.reload()
  expect tab.value(reference_editor) == Example.sound.contents() and not tab.is_visible(warning)
  tab.set_storage_full(true)
  tab.type(reference_editor, "{Example.sound.contents()}# Checked.")
  expect tab.texts(css(".reference .warning")) == [warning]
}

test "each tab keeps its own reference, or its lack of one, and a new tab has the latest" {
  set_time_limit(300s)
  (without, first) = (open_with(station_sac), open_both(station_sac, station_sheet))
  second = open_tab("/")
  expect second.value(reference_editor) == station_sheet
  second.type(reference_editor, old_sensor)
  for (tab, own) in [(without, ""), (first, station_sheet), (second, old_sensor)] {
    tab.reload()
    expect tab.value(reference_editor) == own
  }
}

test "the reference's text is marked at its chosen channel's flags, or where it was refused" {
  set_time_limit(300s)
  marks = css(".reference [class*=mark]")
  tab = open_both(listed_geophone, "Poles: -1\nPole: 5\nPoles: 7")
  tab.click(css(".chart .pin", text: "2"))
  expect tab.texts(marks) == ["Pole: 5"]
  tab.type("Reference's channel", "2. Unnamed (flagged)")
  expect tab.texts(marks) == ["Poles: 7"]
  tab.type(reference_editor, "Zeros: 0\nPoles: -0,5")
  expect tab.texts(marks) == ["Poles: -0,5"]
}
