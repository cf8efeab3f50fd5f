import test_tabs { css, open_tab }
import ./choir { Choir }
import ./helpers { SilentChoir, copy_link, forward, scroll, use_rhyme }

with test_tabs, Choir = SilentChoir {}

test "a phone shows the next syllable and the next trick" {
  tab = open_tab("/")
  tab.resize(390, 780)
  forward(tab, 12)
  expect tab.texts(css(".cue p > *")) == ["Next: day", "(verse 1, syllable 13)"]
  tab.click("Favorite Gia")
  expect tab.texts(css(".trick > *")) == [`Skip on "day"`, "(verse 1, syllable 13)"]
  tab.click("Skip")
  expect tab.texts(css(".upcoming > *")) == ["Next: comes.", "(verse 1, syllable 14)"]
  expect tab.texts(css(".trick > *")) == [`Reverse on "Ap"`, "(verse 2, syllable 1)"]
  forward(tab, 1)
  tab.click("Reverse")
  expect tab.texts(css(".upcoming > *")) == ["Next: ples,", "(verse 2, syllable 2)"]
  expect tab.is_visible("On course, with no tricks needed.") and tab.count(css(".trick")) == 0
  forward(tab, 69)
  expect tab.count(css(".cue p")) == 0
}

test "they're in sight with the ring and the keys, which stay still" {
  set_time_limit(2m)
  tab = open_tab("/")
  for _ in 0..5 { tab.click("Add a child") }
  use_rhyme(tab, "{"o".repeat(60)} one")
  tab.click("Favorite Bo")
  address = each("/", copy_link(tab))
  tab.resize(390, 780)
  tab.visit(address)
  scroll(tab, -9000.0)
  expect tab.is_visible("Make this my own") == (address != "/")
  keys = tab.bounding_box(css(".keys"))
  for key in ["s", "f", "f", "f", "f", "f", "r"] {
    for part in [".stage", ".keys", ".take-back", ".upcoming b", ".trick span", ".trick small"] {
      box = tab.bounding_box(css(part))
      expect 0.0 <= box.y and box.y + box.height <= 780.0 and 0.0 <= box.x < 390.0
    }

    expect not tab.overflows_horizontally(css("html"))
    tab.press(key)
    expect tab.bounding_box(css(".keys")) == keys
  }

  expect tab.count(css(".trick")) == 0
}
