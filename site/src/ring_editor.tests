import test_tabs { BrowserTab, css, open_tab }
import ./choir { Choir }
import ./helpers { SilentChoir, chord, forward, melody, use_rhyme }

with test_tabs, Choir = SilentChoir {}

fn names(tab: BrowserTab) -> Text { tab.texts(css(".child .name")).join(" ") }
fn shirts(tab: BrowserTab) -> Text { tab.texts(css(".child .note")).join(" ") }

test "a child sings the note that they're given" {
  tab = open_tab("/")
  tab.click("Bo, E4")
  tab.click("F♯5")
  expect shirts(tab) == "C4 F♯5 G4 A4 C5 E5 D5" and melody() == "F♯5"
  expect tab.texts(css(".progress")) == ["Verse 1 of 6 · 0 of 14 sung"]
  forward(tab, 3)
  expect melody() == "F♯5 C4 F♯5 G4"
  tab.click("Do re mi")
  expect shirts(tab) == "C4 D4 E4 F4 G4 A4 B4"
  expect tab.texts(css(".tunings [aria-pressed=true]")) == ["Do re mi"]
}

test "a new note for a child who is out changes the chord, and not the melody" {
  tab = open_tab("/")
  use_rhyme(tab, "one two")
  forward(tab, 2)
  tab.press_in("Bo, E4, out", "enter")
  tab.click("B5")
  expect chord() == "B5" and melody() == "C4 E4"
  expect tab.is_disabled("Count from here")
}

test "typing a name taps no keys, until Enter gives them back" {
  tab = open_tab("/")
  tab.click("Previous child")
  tab.type("Name", "Frasier")
  expect names(tab) == "Ada Bo Cleo Dev Esme Finn Frasier" and melody() == ""
  tab.press("enter")
  tab.press("r")
  expect melody() == "D5"
  tab.click("Next child")
  expect tab.value("Name") == "Ada"
}

test "the count can start from any child" {
  tab = open_tab("/")
  tab.click("Esme, C5")
  tab.click("Count from here")
  forward(tab, 2)
  expect melody() == "C5 E5"
}

test "children join and leave between counts" {
  tab = open_tab("/")
  tab.click("Add a child")
  expect tab.value("Name") == "Hugo" and names(tab).ends_with("Gia Hugo")
  tab.click("Favorite Hugo")
  for _ in 0..6 { tab.click("Remove") }
  expect names(tab) == "Ada Bo" and tab.is_disabled("Remove") and tab.count(css(".crown")) == 0
  forward(tab, 1)
  expect tab.is_disabled("Add a child")
  forward(tab, 13)
  expect tab.texts(css(".news")) == ["Ada is left singing!"]
  tab.click("Add a child")
  expect names(tab) == "Ada Bo Cleo" and tab.count(css(".child.out")) == 0 and chord() == ""
}
