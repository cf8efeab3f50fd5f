import test_tabs { css, open_tab }
import ./choir { Choir }
import ./helpers { SilentChoir, forward, scroll, use_rhyme }

with test_tabs, Choir = SilentChoir {}

test "each verse has what was sung in it, over the chord as it was then" {
  tab = open_tab("/")
  use_rhyme(tab, "one two")
  expect tab.name_of(css("li:nth-child(1) svg")) == "Not sung yet"
  forward(tab, 2)
  tab.press("s")
  forward(tab, 1)
  tab.press("r")
  expect tab.texts(css(".song li"))
    == ["1. Bo is out", "2. Esme is out", "3. Now singing", "4.", "5.", "6."]
  expect tab.texts(css(".chord")) == ["The chord is E4 C5."]
  expect tab.name_of(css("li:nth-child(1) svg")) == "C4 E4"
  expect tab.name_of(css("li:nth-child(2) svg")) == "A4 C5, over E4"
  expect tab.name_of(css("li:nth-child(3) svg")) == "A4, over E4 C5"

  // A semitone is 3.5 units, up from 92 for middle C.
  expect tab.attribute(css("li:nth-child(2) polyline"), "points") == "47,60.5 133,50"
  expect tab.attribute(css("li:nth-child(2) circle.last"), "cy") == "50"
  expect tab.attribute(css("li:nth-child(2) .held"), "y1") == "78"
}

test "the keys don't lie over the song at the foot of the page" {
  set_time_limit(2m)
  tab = open_tab("/")
  forward(tab, 45)
  for (width, height) in [(1440, 900), (1280, 800), (1366, 650), (1920, 1080)] {
    tab.resize(width, height)
    scroll(tab, 5000.0)
    song = tab.bounding_box(css(".song"))
    expect song.y + song.height <= F64(height)
    expect not tab.bounding_box(css(".playground")).overlaps(song)
    expect tab.texts(css(".song li"))[..4]
      == ["1. Gia is out", "2. Bo is out", "3. Finn is out", "4. Now singing"]
  }
}
