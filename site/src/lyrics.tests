import test_tabs { css, open_tab }
import ./choir { Choir }
import ./helpers { SilentChoir, forward, progress, tune, use_rhyme }

with test_tabs, Choir = SilentChoir {}

test "the tune ahead follows each skip, reversal and child who goes out" {
  tab = open_tab("/")
  use_rhyme(tab, "One po-ta-to more")
  expect tab.texts(css(".word")) == ["One", "po-", "ta-", "to", "more"]
  expect tune(tab) == "C4 E4 G4 A4 C5"
  tab.press("s")
  expect tune(tab) == "E4 G4 A4 C5 E5"
  tab.press("r")
  expect tune(tab) == "E4 C4 D5 E5 C5"
  expect tab.texts(css(".sung .word")) == ["One", "po-"]
  expect tab.texts(css("[aria-current=true] .word")) == ["ta-"]
  expect progress(tab) == "Verse 1 of 6 · 2 of 5 sung"
  forward(tab, 3)
  expect tune(tab) == "A4 G4 E4 C4 D5"
  expect progress(tab) == "Verse 2 of 6 · 0 of 5 sung"
  forward(tab, 25)
  expect progress(tab) == "Verse 6 of 6 · 5 of 5 sung"
}

test "a long rhyme turns its own pages" {
  tab = open_tab("/")
  use_rhyme(tab, "a\nb\nc\nd\ne\nf")
  forward(tab, 3)
  expect tab.texts(css(".word")) == ["a", "b", "c", "d"] and tab.is_visible("Page 1 of 2")
  forward(tab, 1)
  expect tab.texts(css(".word")) == ["e", "f"] and tab.is_visible("Page 2 of 2")
  use_rhyme(tab, "z")
  expect tab.texts(css(".word")) == ["z"]
}

test "typing taps no keys, and a rhyme that's abandoned leaves the count alone" {
  tab = open_tab("/")
  forward(tab, 2)
  tab.click("Change rhyme")
  expect tab.is_visible("A new rhyme starts the count over.")
  tab.type("Your rhyme", "fer-ris fair")
  expect tab.texts(css(".piece")) == ["fer", "ris", "fair"] and tab.is_visible("3 syllables")
  tab.type("Your rhyme", " - ")
  expect tab.is_visible("Type at least one syllable.") and tab.is_disabled("Use this rhyme")
  tab.click("Cancel")
  expect progress(tab) == "Verse 1 of 6 · 2 of 14 sung"
  tab.click("Change rhyme")
  expect tab.value("Your rhyme").starts_with("Ap-ples")
  tab.click("Use this rhyme")
  expect progress(tab) == "Verse 1 of 6 · 2 of 14 sung"
}

test "a classic rhyme starts the count over" {
  tab = open_tab("/")
  forward(tab, 15)
  tab.click("Change rhyme")
  tab.click("Ip dip")
  tab.click("Use this rhyme")
  expect progress(tab) == "Verse 1 of 6 · 0 of 8 sung"
  expect tab.count(css(".child.out")) == 0
}

test "a higher note is drawn higher on the staff" {
  set_time_limit(2m)
  tab = open_tab("/")
  tab.set_reduced_motion(true)
  beads = tab.bounding_boxes(css(".bead"))

  // C4, E4, G4 and A4 are 0, 2, 4 and 5 steps up, at 3 pixels a step.
  expect beads[..4].map(bead => (beads[0].y - bead.y).round()) == [0.0, 6.0, 12.0, 15.0]
}

test "the keys do nothing behind the rhyme's dialog" {
  tab = open_tab("/")
  tab.click("Change rhyme")
  tab.press_in("Ip dip", "f")
  tab.click("Cancel")
  expect progress(tab) == "Verse 1 of 6 · 0 of 14 sung"
  tab.press("f")
  expect progress(tab) == "Verse 1 of 6 · 1 of 14 sung"
}
