import test_tabs { css, open_tab, wait }
import ./choir { Choir }
import ./helpers { SilentChoir, melody, use_rhyme }

with test_tabs, Choir = SilentChoir {}

test "it keeps the tempo, and a skip takes the place of a beat" {
  tab = open_tab("/")
  tab.type("Tempo", "120")
  tab.click("Sing it for me")
  wait(1200ms)
  expect melody() == "C4 E4 G4"
  tab.press("s")
  wait(400ms)
  expect melody() == "C4 E4 G4 C5"
  wait(200ms)
  expect melody() == "C4 E4 G4 C5 E5"
  tab.click("Pause")
  wait(5s)
  expect melody() == "C4 E4 G4 C5 E5"
}

test "it stops at the end, and can be asked to sing again" {
  tab = open_tab("/")
  use_rhyme(tab, "one two three")
  tab.click("Sing it for me")
  wait(20s)
  expect tab.texts(css(".news")) == ["Dev is left singing!"]
  tab.click("Sing it for me")
  wait(400ms)
  expect tab.texts(css(".progress")) == ["Verse 1 of 6 · 2 of 3 sung"]
}

test "it stops when the player turns to something else" {
  tab = open_tab("/")
  tab.click("Sing it for me")
  match each("start over", "hide", "edit") {
    "start over" => tab.click("Start over")
    "hide" => tab.hide()
    else => tab.click("Change rhyme")
  }

  wait(5s)
  expect Choir.sing.calls.size == 1
}
