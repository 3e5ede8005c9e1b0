// Steps and questions for the tests that open the page.
import test_tabs { BrowserTab, css, open_tab }

pub const editor = "Response file's text"
pub const reference_editor = "Reference's text"

pub fn open_with(text: Str) -> BrowserTab {
  tab = open_tab("/")
  tab.click("Clear")
  tab.paste(editor, text)
  tab
}

pub fn open_both(text: Str, reference: Str) -> BrowserTab {
  tab = open_with(text)
  tab.paste(reference_editor, reference)
  tab
}

pub fn set_band(tab: BrowserTab, low: Str, high: Str) {
  tab.type("Band's lowest frequency", low)
  tab.type("Band's highest frequency", high)
}

pub fn shown_headline(tab: BrowserTab) -> Text { tab.texts(css(".verdict h2"))[0] }

// It's empty if the verdict is in another tone.
pub fn headlines_in(tab: BrowserTab, tone: Str) -> List<Text> { tab.texts(css(".tone-{tone} h2")) }

pub fn verdict_says(tab: BrowserTab, words: Str) -> Bool { tab.has_text(css(".verdict"), words) }

pub fn path_of(tab: BrowserTab, selector: Str) -> Text { tab.attribute(css(selector), "d") else "" }

pub fn try_best_guess(tab: BrowserTab) { tab.click(css(".suggestion:first-of-type input")) }

pub fn download(tab: BrowserTab) -> Text {
  tab.click("Convert")
  tab.click("Download")
  tab.click("Diagnosis")
  tab.downloads().last()?.text() else panic("There should be a download.")
}
