import test_tabs { BrowserTab, css, open_tab, role, wait }
import ../helpers {
  SilentSpeaker, current_puzzle, headline, heard, home_row, middle_of, open_phone, play_keys,
  shown_beat_name, solution, tap_at, written,
}
import ../sound/speaker { Speaker }

with test_tabs, Speaker = SilentSpeaker {}

fn open_puzzles() -> BrowserTab {
  tab = open_tab("/")
  tab.click("Corner Contra")
  tab
}

fn victory(tab: BrowserTab) -> Text { tab.texts(css(".victory p")).join("") }

fn hint(tab: BrowserTab) -> Text { tab.texts(css(".hint")).join("") }

test "solving a puzzle opens the door, and ends the duet" {
  tab = open_puzzles()
  expect headline(tab) == "Make me break “Be contrary”? Never."
  play_keys(tab, "fg")
  expect tab.texts(css("p.count")) == ["2 notes played · par 3"]
    and tab.count(css(".door.open")) == 0
  play_keys(tab, "hj")
  expect victory(tab) == "Solved in 3 notes. Nobody could do better."
  expect written(tab).size == 4 and tab.count(css(".door.open")) == 1
  tab.press("enter")
  expect headline(tab) == "Make me break “Stay below”? Never."
}

test "a move that's too wide is refused, and the first note can't be taken back" {
  tab = open_puzzles()
  play_keys(tab, "g")
  tab.press("backspace")
  tab.press("n")
  expect written(tab) == ["E4 over C3"]
  expect tab.texts(css(".key[aria-disabled=false] .name")) == ["D4", "E4", "F4"]
}

test "breaking some other rule doesn't solve it" {
  tab = open_puzzles()
  tab.click("Wrong-footed")
  play_keys(tab, "gjk")
  expect headline(tab) == "Cornered! I break “Be contrary”." and victory(tab) == ""
}

test "the best result is kept, even after a worse one and a reload" {
  tab = open_puzzles()
  play_keys(tab, "sdfgh")
  expect victory(tab) == "Solved in 5 notes. It can be done in 3."
  expect tab.texts(css(".choice small")) == ["in 5"]
  tab.click("Try again")
  play_keys(tab, "fgh")
  tab.click("Try again")
  play_keys(tab, "sdfgh")
  tab.reload()
  tab.click("Corner Contra")
  expect tab.texts(css(".choice small")) == ["in par"]
  expect tab.texts(css(".solved-count")) == ["1 of 8 solved"]
  expect current_puzzle(tab) == "Trespass"
}

test "a hint names the next note, and goes when anything is played" {
  tab = open_puzzles()
  tab.click("Hint")
  expect hint(tab) == "Play F4. The trap is 3 notes away."
  expect tab.texts(css(".hinted .name")) == ["F4"]
  play_keys(tab, "s")
  expect tab.count(css(".hinted")) == 0
}

test "a hint goes at an Undo, and at a visit to free play" {
  tab = open_puzzles()
  play_keys(tab, "s")
  tab.click("Hint")
  expect hint(tab) == "Play D4. The trap is 4 notes away."
  tab.click("Undo")
  expect hint(tab) == "" and tab.count(css(".hinted")) == 0
  tab.click("Hint")
  expect hint(tab) == "Play F4. The trap is 3 notes away."
  for button in ["Free play", "Corner Contra"] { tab.click(button) }
  expect current_puzzle(tab) == "The cellar door"
  expect hint(tab) == "" and tab.count(css(".hinted")) == 0
}

test "all eight can be solved in par, one after another" {
  set_time_limit(120s)
  tab = open_puzzles()
  for puzzle in Puzzle.all {
    if tab.is_visible("Next puzzle") { tab.click("Next puzzle") }
    play_keys(tab, solution(puzzle))
    expect victory(tab) == "Solved in {solution(puzzle).size} notes. Nobody could do better."
  }

  tab.click("All done! Play freely")
  expect tab.is_visible("Contra’s rules")
}

test "free play waits as it was left, and its playback stops" {
  tab = open_tab("/")
  tab.click("Minor")
  play_keys(tab, "df")
  tab.click("Play back")
  tab.click("Corner Contra")
  wait(1m)
  expect heard().size == 4
  tab.click("Trespass")
  play_keys(tab, "j")
  tab.click("Free play")
  expect written(tab) == ["E♭4 over C3", "F4 over B♭2"]
  tab.click("Undo")
  expect written(tab) == ["E♭4 over C3"]
}

test "an arrow key on the tabs only changes the tab" {
  tab = open_tab("/")
  tab.press_in(role(:tab, "Free play"), "right")
  tab.press("left")
  expect tab.is_visible("Contra’s rules") and heard().size == 1
}

test "a puzzle waits as it was left, when an arrow key on the tabs leaves it" {
  tab = open_puzzles()
  tab.click("Trespass")
  play_keys(tab, "jh")
  tab.press_in(role(:tab, "Corner Contra"), "left")
  expect tab.is_visible("Contra’s rules")
  tab.press("right")
  expect current_puzzle(tab) == "Trespass"
  expect written(tab) == ["C5 over C3", "B4 over D3", "A4 over F3"]
  tab.click("Undo")
  expect written(tab) == ["C5 over C3", "B4 over D3"]
}

test "a puzzle that's been solved doesn't wait" {
  tab = open_puzzles()
  play_keys(tab, "fgh")
  tab.click("Free play")
  tab.click("Corner Contra")
  expect current_puzzle(tab) == "Trespass"
}

fn is_in_sight(tab: BrowserTab, selector: Str, window_height: Int) -> Bool {
  box = tab.bounding_box(css(selector))
  -1.0 < box.y and box.y + box.height < F64(window_height) + 1.0
}

// Scrolls just far enough to show the keys.
fn show_keys(tab: BrowserTab, window_height: Int) {
  keys = tab.bounding_box(css(".keys"))
  hidden = keys.y + keys.height - F64(window_height)
  if hidden > 0.0 { tab.scroll_by(css(".stage"), 0.0, hidden) }
  wait(1s)
}

// Taps the keys on the screen that have these letters.
fn tap_keys(tab: BrowserTab, letters: Str) {
  for letter in letters.bytes {
    place = home_row.bytes.find(letter) else panic("it's on the home row")
    tap_at(tab, middle_of(tab, css(".keys > :nth-child({place + 1})")))
    wait(600ms)
  }
}

test "on a phone on its side, the winning tap presses nothing else" {
  tab = open_phone(844, 340)
  for button in ["Corner Contra", "Wrong-footed"] { tab.tap(button) }
  show_keys(tab, 340)
  tap_keys(tab, solution(:stumble))
  expect victory(tab).starts_with("Solved in 3 notes.")
  expect shown_beat_name(tab).starts_with("Beat 4:")
  expect headline(tab) == "Cornered! I break “Step back after a leap”."
  tab.tap("Next puzzle")
  expect is_in_sight(tab, ".bubble", 340)
}

test "on an upright phone, the confession stays in sight, and so does the next puzzle" {
  tab = open_phone(390, 664)
  tab.tap("Corner Contra")
  tap_keys(tab, solution(:cellar))
  expect headline(tab) == "Cornered! I break “Be contrary”." and is_in_sight(tab, ".bubble", 664)
  tab.tap("Next puzzle")
  expect is_in_sight(tab, ".bubble", 664)
}

test "no note of a puzzle moves the page, and each puzzle begins with its speech in sight" {
  set_time_limit(120s)
  (width, height) = each((667, 331), (844, 340), (915, 356), (360, 560), (390, 664), (1280, 500))
  tab = open_phone(width, height)
  for button in ["Corner Contra", "The cellar door"] { tab.tap(button) }
  for puzzle in Puzzle.all[..4] {
    expect is_in_sight(tab, ".bubble", height)
    show_keys(tab, height)
    top = tab.bounding_box(css(".page")).y
    for at, letter in solution(puzzle).bytes {
      tap_keys(tab, "{Char(letter)}")
      expect tab.bounding_box(css(".page")).y == top
      expect shown_beat_name(tab).starts_with("Beat {at + 2}:")
    }

    expect headline(tab).starts_with("Cornered!")
    tab.tap("Next puzzle")
    wait(1s)
  }
}
