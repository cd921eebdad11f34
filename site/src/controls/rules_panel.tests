import test_tabs { BrowserTab, css, open_tab, role }
import ../helpers { SilentSpeaker, headline, heard, play_keys, standing }
import ../sound/speaker { Speaker }

with test_tabs, Speaker = SilentSpeaker {}

fn handle(tab: BrowserTab, rank: Int) -> Text { css(".rules li:nth-child({rank}) button") }

test "switching a rule off changes the replies that were already made, and back again" {
  tab = open_tab("/")
  play_keys(tab, "df")
  tab.click(role(:switch, "Be contrary"))
  expect headline(tab) == "You go up, and I come along to D3."
  expect tab.texts(css(".wall .label")).last() == "Step back after a leap"
  tab.click(role(:switch, "Be contrary"))
  expect standing(tab) == "F4 A2"
}

test "with every rule off, nothing corners the partner" {
  tab = open_tab("/")
  for rule in Rule.all { tab.click(role(:switch, rule.title)) }
  play_keys(tab, "asdfghjkl;a;")
  expect not heard().any(chord => chord.ends_with("!"))
  expect tab.texts(css(".wall .caption")) == ["No rules: anything goes."]
  tab.click("Reset")
  expect tab.count(css(".wall .label")) == 7 and tab.is_disabled("Reset")
}

test "ranking a rule lower by the keys makes it the one that's broken, and plays no notes" {
  tab = open_tab("/")
  play_keys(tab, "dfgh")
  expect tab.texts(css(".rule.broken strong")) == ["Be contrary"]
  tab.press_in(handle(tab, 1), "space")
  for _ in 0..6 { tab.press("down") }
  tab.press("space")
  expect tab.texts(css(".rule strong")).last() == "Sound sweet"
  expect tab.texts(css(".wall .label")) == tab.texts(css(".rule strong"))
  expect headline(tab) == "Cornered! I break “Sound sweet”."
  expect heard().size == 4
}

test "a rule can be dragged to the top" {
  tab = open_tab("/")
  tab.drag(handle(tab, 7), handle(tab, 1))
  expect tab.texts(css(".wall .label"))[..2] == ["Be contrary", "Sound sweet"]
}

test "another scale renames and retunes the stairs" {
  tab = open_tab("/")
  tab.click("Minor")
  tab.click(role(:button, "E♭4"))
  expect standing(tab) == "E♭4 C3"
  expect heard() == ["311/131"]
}

test "a rule that's moved past the end of the list lands last, by pointer or by keys" {
  tab = open_tab("/")
  tab.point_at(handle(tab, 1), 5.0, 5.0)
  tab.pointer_down()
  for y in [100.0, 330.0, 500.0] { tab.point_at(css(".rules"), 10.0, y) }
  tab.pointer_up()
  tab.press_in(handle(tab, 1), "space")
  for _ in 0..10 { tab.press("down") }
  tab.press("space")
  expect tab.texts(css(".wall .label"))[4..] == ["Be contrary", "Sound sweet", "Stay below"]
}
