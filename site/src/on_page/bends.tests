// The pins, the table and the map, which show what each pole and zero does.
import test_tabs { css, open_tab }
import ../testing/browsing { editor, open_with, path_of }
import ../testing/samples { listed_geophone }

with test_tabs

fn pin(number: Int) -> Text { css(".chart .pin", text: "{number}") }

test "a pin is on its bend, and pressing it shows the curve without that bend" {
  tab = open_with(listed_geophone)
  place = tab.attribute(css(".stem:has(.pole)"), "style") else ""
  expect place.contains("left: 50%") and place.contains("top: 16.67%")
  tab.click(pin(2))
  expect tab.texts(css(".story")) == [
    "2 poles at 1 Hz. The curve turns from rising ×100 a decade to flat. The damping is 0.6, so the corner has a peak.",
  ]

  // It would go on as 1200 f², which is 1200 at 1 Hz and 120000 at 10 Hz.
  expect path_of(tab, "path.straightened").contains("L50.00,15.35 ")
  expect path_of(tab, "path.straightened").contains("L75.00,-17.99 ")
  tab.click("Displacement")
  expect tab.has_text(css(".story"), "from rising ×1000 a decade to rising ×10 a decade")
  tab.click(pin(2))
  expect tab.count(css("path.straightened")) == 0
}

test "the table lists the bends in order, and shares its choice with the chart" {
  tab = open_tab("/")
  tab.click("Poles and zeros")
  expect tab.texts(css(".bend-table td:nth-child(3)"))
    == ["the origin", "0.00833 Hz (120 s)", "80 Hz", "160 Hz", "180 Hz"]
  expect tab.texts(css(".bend-table td:nth-child(4)")) == ["+3", "−2", "−1", "−1", "−1"]
  expect tab.is_visible("−0.03701 ± 0.03701j")
  tab.click(css(".bend-table .pin", text: "5"))
  expect tab.attribute(pin(5), "aria-pressed") == "true"
  expect tab.has_text(css(".story"), "from falling ×100 a decade to falling ×1000 a decade")
  tab.type(editor, listed_geophone)
  expect tab.count(css(".pin[aria-pressed=true]")) == 0
}

test "the map keeps a pole's angle, and puts an unstable one on the right" {
  // Both are 1 from the origin, which is halfway out, at a radius of 59.
  tab = open_with("Poles: -0.6 + 0.8j, 0.8 - 0.6j")
  tab.click("Poles and zeros")
  expect tab.attribute(css(".root.flagged:nth-of-type(1) g"), "transform")
    == "translate(-35.4 -47.2)"
  expect tab.attribute(css(".root.flagged:nth-of-type(2) g"), "transform") == "translate(47.2 35.4)"
}

test "the text is marked at the flagged poles, or else at the chosen bend" {
  marks = css("[class*=mark]")
  tab = open_tab("/")
  tab.click("Mistyped poles")
  expect tab.texts(marks) == ["-0.148 + 0.148j", "-0.148 - 0.184j", "502.65"]
  tab.click(pin(6))
  expect tab.texts(marks) == ["-1130.97"]
}
