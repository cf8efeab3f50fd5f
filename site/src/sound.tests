import test_tabs { BrowserTab, becomes_true, css, open_tab, wait }
import ./helpers { SilentChoir, chord, forward, melody, use_rhyme }

with test_tabs, Choir = SilentChoir {}

test "each tap sounds its child's note, and the chord grows" {
  tab = open_tab("/")
  forward(tab, 13)
  expect melody() == "C4 E4 G4 A4 C5 E5 D5 C4 E4 G4 A4 C5 E5" and chord() == ""
  expect Choir.sing.calls[2].args.syllable == "peach"
  tab.press("f")
  expect chord() == "D5"
  forward(tab, 14)
  expect melody().ends_with("E5 D5 C4 E4 G4 A4 C5 E5 C4 E4 G4 A4 C5 E5 C4 E4")
  expect chord() == "D5 E4" and Choir.cut_short.calls.is_empty()
  tab.click("Start over")
  expect chord() == "" and Choir.cut_short.calls.size == 1
}

test "the chord rests while it's muted or hidden" {
  tab = open_tab("/")
  forward(tab, 14)
  tab.hide()
  expect chord() == ""
  tab.show()
  expect chord() == "D5"
  tab.click("Sound")
  tab.press("f")
  expect chord() == "" and Choir.sing.calls.size == 14
  tab.click("Sound")
  expect chord() == "D5"
}

test "the song ends with a solo, and the next has a chord again" {
  tab = open_tab("/")
  forward(tab, 84)
  wait(1s)
  expect melody().ends_with("A4 C4") and Choir.sing.calls.size == 85
  expect chord() == "D5 E4 E5 G4 C5 A4"
  wait(3s)
  expect chord() == ""
  tab.click("Start over")
  forward(tab, 14)
  expect chord() == "D5"
}

test "a song of one tap has its chord and its solo when it's sung again" {
  tab = open_tab("/")
  use_rhyme(tab, "one")
  for _ in 0..5 { tab.click("Remove") }
  tab.click("Sing it for me")
  wait(10s)
  tab.click("Sing it for me")
  wait(1s)
  expect melody() == "E5 D5 E5 D5" and chord() == "E5"
}

// Returns the notes that are sung, and the chord as it is during the solo and after it.
fn hear_whole_song(tab: BrowserTab) -> (Text, Text, Text) {
  before = melody().size
  tab.click("Sing it for me")
  expect becomes_true(10s, () => tab.has_text(css(".news"), "is left singing!"))
  wait(1s)
  during = chord()
  wait(3s)
  (melody()[before..].trim(), during, chord())
}

test "a song sounds the same each time that it's sung" {
  set_time_limit(2m)
  tab = open_tab("/")
  use_rhyme(tab, each("one", "one two"))
  for _ in 0..each(4, 5) { tab.click("Remove") }
  first = hear_whole_song(tab)
  expect first.1 != "" and first.2 == ""
  if each(false, true) { tab.click("Start over") }
  expect hear_whole_song(tab) == first
}
