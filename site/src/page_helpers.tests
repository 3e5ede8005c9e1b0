import test_tabs { BrowserTab, css, open_tab }

pub const editor = "Response file's text"
pub const reference_editor = "Reference's text"

// A 1 Hz sensor with a damping of 0.6. It gives 1200 / 1.2 = 1000 at 1 Hz, with a phase of 90°.
pub const geophone = """
  Zeros (Hz): 0, 0
  Poles (Hz): -0.6 ± 0.8j
  A0: 1 at 100 Hz
  Sensor gain: 1200 V/(m/s)
  """

// A sound 30 s sensor, whose A0 is right at 1 Hz.
pub const broadband_sac = """
  * INPUT UNIT : M
  * SENSITIVITY : 4e8 (M/S)
  * A0 : 5.716e8
  ZEROS 3
  POLES 5
  -0.148 0.148
  -0.148 -0.148
  -502.65 0
  -1005.3 0
  -1131 0
  CONSTANT 2.2864e17
  """

pub fn open_with(text: Str) -> BrowserTab {
  tab = open_tab("/")
  tab.click("Clear")
  tab.paste(editor, text)
  tab
}

pub fn open_both(text: Str, reference: Str) -> BrowserTab {
  tab = open_with(text)
  tab.paste(reference_editor, reference)
  tab
}

pub fn set_band(tab: BrowserTab, low: Str, high: Str) {
  tab.type("Band's lowest frequency", low)
  tab.type("Band's highest frequency", high)
}

pub fn path_of(tab: BrowserTab, selector: Str) -> Text { tab.attribute(css(selector), "d") else "" }

pub fn try_best_guess(tab: BrowserTab) { tab.click(css(".suggestion:first-of-type input")) }

pub fn download(tab: BrowserTab) -> Text {
  tab.click("Convert")
  tab.click("Download")
  tab.click("Diagnosis")
  tab.downloads().last()?.text() else panic("There should be a download.")
}
