// The headline, and what's said of a channel's faults.
import test_tabs { css, role }
import ../testing/browsing { download, editor, open_with, reference_editor, shown_headline }
import ../testing/outcomes { all_clear }
import ../testing/samples { broadband_sheet, listed_geophone, resp_cut_at }

with test_tabs

test "the headline has the color of its judgment" {
  (text, tone, headline) = each(
    ("{listed_geophone}", "good", "This response agrees with itself."),
    (
      listed_geophone.replace("-0.6", "0.6"),
      "bad",
      "These poles and zeros can't be a real sensor's.",
    ),
    (listed_geophone.replace("A0: 1", "A0: 3"), "bad", "This response is off by ×3."),
    (
      listed_geophone.replace("A0", "# A0"),
      "unsure",
      "There's too little in this file to check its scaling.",
    ),
  )

  expect open_with(text).texts(css(".tone-{tone} h2")) == [headline]
}

test "a line that could be a pole holds back the all-clear, until it's made a comment" {
  tab = open_with("{listed_geophone}\nKutub: 500")
  expect tab.texts(css(".tone-unsure h2")) == ["Line 5 wasn't understood, and could hold a pole."]
  expect tab.has_text(css(".lead"), "put a # before it")
  tab.click("Clear")
  tab.paste(editor, "{listed_geophone}\n# Kutub: 500")
  expect tab.is_visible("This response agrees with itself.")
}

test "a total with the wrong sign doesn't agree, on the page or in the download" {
  tab = open_with("{listed_geophone}\nCONSTANT -1200")
  expect tab.texts(css(".tone-bad h2")) == ["The sign of CONSTANT doesn't match the rest."]
  expect tab.texts(css(".checks .badge")) == ["Agrees", "Wrong sign", "Not checked", "Agrees"]
  tab.click("Convert")
  expect tab.has_text(css(".remarks"), "recordings could come out upside down")
}

test "a reversed polarity is noted" {
  tab = open_with(listed_geophone)
  expect tab.count(css(".note")) == 0
  tab.type(editor, "{listed_geophone}\nTotal sensitivity: -1200")
  expect tab.texts(css(".note")).map(note => "{note.first_bytes(24)}")
    == ["The sign of the sensitiv", "The polarity is reversed"]
}

test "a second sensor's gain is refused, and a remark is named" {
  set_time_limit(120s)
  tab = open_with("{broadband_sheet}\nSystem sensitivity: 6e8 counts/(m/s)")
  expect tab.has_text(role(:alert), "Line 6: Lines 4 and 6 both give a gain per ground motion")
  tab.type(editor, "{broadband_sheet}\nCross-axis sensitivity: -40 dB")
  expect shown_headline(tab) == "Line 6 wasn't understood, and could hold a pole."
  expect tab.has_text(css(".portrait"), "giving 6×10⁸ counts per m/s")
}

test "a stage with no gain is named, and there's no figure in counts" {
  set_time_limit(300s)
  note = "Stage 3 has no gain, though it changes the unit, so the gains aren't multiplied out."
  tab = open_with(resp_cut_at(32))
  expect tab.texts(css(".tone-unsure h2")) == ["Stage 3 has no gain."] and tab.is_visible(note)
  expect not tab.screen().contains("counts per")
  expect download(tab).contains("* {note}\n")
  tab.type(editor, resp_cut_at(34))
  expect shown_headline(tab) == all_clear
  tab.type(reference_editor, resp_cut_at(32))
  expect tab.texts(css(".obstacle")) == ["The reference isn't used, since its stage 3 has no gain."]
}
