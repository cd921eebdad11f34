import test_tabs { BrowserTab, css, open_tab }
import ../helpers { SilentSpeaker }
import ../sound/speaker { Speaker }

with test_tabs, Speaker = SilentSpeaker {}

fn expect_bubble_to_hold_its_words(tab: BrowserTab) {
  bubble = tab.bounding_box(css(".bubble"))
  for line in tab.bounding_boxes(css(".bubble p")) {
    expect bubble.y <= line.y and line.y + line.height <= bubble.y + bubble.height
  }
}

test "on a phone, the bubble holds a confession of two rules" {
  tab = open_tab("/#dorian.GCDABEF.1j5j1j2j1j0j6j7j")
  tab.resize(360, 740)
  expect tab.count(css(".label.broken")) == 2
  expect_bubble_to_hold_its_words(tab)
}
