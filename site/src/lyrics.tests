import test_tabs { css, open_tab }
import ./choir { Choir }
import ./helpers { SilentChoir, forward, progress, tune, use_rhyme }

with test_tabs, Choir = SilentChoir {}

test "the tune ahead follows each skip, reversal and child who goes out" {
  tab = open_tab("/")
  use_rhyme(tab, "One po-ta-to more")
  expect tab.texts(css(".word")) == ["One", "po-", "ta-", "to", "more"]
  expect tune(tab) == "C4 E4 G4 A4 C5"
  tab.press("s")
  expect tune(tab) == "E4 G4 A4 C5 E5"
  tab.press("r")
  expect tune(tab) == "E4 C4 D5 E5 C5"
  expect tab.texts(css(".sung .word")) == ["One", "po-"]
  expect tab.texts(css("[aria-current=true] .word")) == ["ta-"]
  expect progress(tab) == "Verse 1 of 6 · 2 of 5 sung"
  forward(tab, 3)
  expect tune(tab) == "A4 G4 E4 C4 D5"
  expect progress(tab) == "Verse 2 of 6 · 0 of 5 sung"
  forward(tab, 25)
  expect progress(tab) == "Verse 6 of 6 · 5 of 5 sung"
}

test "a long rhyme turns its own pages" {
  tab = open_tab("/")
  use_rhyme(tab, "a\nb\nc\nd\ne\nf")
  forward(tab, 3)
  expect tab.texts(css(".word")) == ["a", "b", "c", "d"] and tab.is_visible("Page 1 of 2")
  forward(tab, 1)
  expect tab.texts(css(".word")) == ["e", "f"] and tab.is_visible("Page 2 of 2")
  use_rhyme(tab, "z")
  expect tab.texts(css(".word")) == ["z"]
}

test "a higher note is drawn higher on the staff" {
  set_time_limit(2m)
  tab = open_tab("/")
  tab.set_reduced_motion(true)
  beads = tab.bounding_boxes(css(".bead"))

  // C4, E4, G4 and A4 are 0, 2, 4 and 5 steps up, at 3 pixels a step.
  expect beads[..4].map(bead => (beads[0].y - bead.y).round()) == [0.0, 6.0, 12.0, 15.0]
}
