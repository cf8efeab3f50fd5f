import test_tabs { css, open_tab }
import ./choir { Choir }
import ./helpers { SilentChoir, progress, singer }

with test_tabs, Choir = SilentChoir {}

test "the keyboard taps once for each press, however long it's held" {
  tab = open_tab("/")
  tab.key_down("f")
  tab.key_repeat("f")
  tab.key_up("f")
  expect tab.texts(css(".bubble")) == ["Ap"]
  tab.press("s")
  tab.press("r")
  expect tab.texts(css(".bubble")) == ["peach"]
  expect singer(tab) == "Bo"
}

test "the keys do nothing behind the rhyme's dialog" {
  tab = open_tab("/")
  tab.click("Change rhyme")
  tab.press_in("Ip dip", "f")
  tab.click("Cancel")
  expect progress(tab) == "Verse 1 of 6 · 0 of 14 sung"
  tab.press("f")
  expect progress(tab) == "Verse 1 of 6 · 1 of 14 sung"
}
