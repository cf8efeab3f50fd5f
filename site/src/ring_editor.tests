import test_tabs { BrowserTab, css, open_tab }
import ./choir { Choir }
import ./game { Game }
import ./helpers {
  SilentChoir, chord, copy_link, forward, melody, names, news, open_saved, open_saved_text,
  progress, shirts, use_rhyme,
}

with test_tabs, Choir = SilentChoir {}

test "a child sings the note that they're given" {
  tab = open_tab("/")
  tab.click("Bo, E4")
  tab.click("F♯5")
  expect shirts(tab) == "C4 F♯5 G4 A4 C5 E5 D5" and melody() == "F♯5"
  expect progress(tab) == "Verse 1 of 6 · 0 of 14 sung"
  forward(tab, 3)
  expect melody() == "F♯5 C4 F♯5 G4"
  tab.click("Do re mi")
  expect shirts(tab) == "C4 D4 E4 F4 G4 A4 B4"
  expect tab.texts(css(".tunings [aria-pressed=true]")) == ["Do re mi"]
}

test "a new note for a child who is out changes the chord, and not the melody" {
  tab = open_tab("/")
  use_rhyme(tab, "one two")
  forward(tab, 2)
  tab.press_in("Bo, E4, out", "enter")
  tab.click("B5")
  expect chord() == "B5" and melody() == "C4 E4"
  expect tab.is_disabled("Count from here")
}

test "typing a name taps no keys, until Enter gives them back" {
  tab = open_tab("/")
  tab.click("Previous child")
  tab.type("Name", "Frasier")
  expect names(tab) == "Ada Bo Cleo Dev Esme Finn Frasier" and melody() == ""
  tab.press("enter")
  tab.press("r")
  expect melody() == "D5"
  tab.click("Next child")
  expect tab.value("Name") == "Ada"
}

test "an empty name falls back on the stock one, and a long one stops at 12 characters" {
  tab = open_tab("/")
  tab.click("Bo, E4")
  tab.type("Name", "")
  expect names(tab) == "Ada Bo Cleo Dev Esme Finn Gia"
  tab.reload()
  tab.click("Bo, E4")
  expect tab.value("Name") == "" and tab.attribute("Name", "placeholder") == "Bo"
  tab.type("Name", "Mary-Elizabeth")
  expect tab.value("Name") == "Mary-Elizabe" and tab.is_visible("Mary-Elizabe, E4")
  expect progress(tab) == "Verse 1 of 6 · 0 of 14 sung"
}

test "the count can start from any child" {
  tab = open_tab("/")
  tab.click("Esme, C5")
  tab.click("Count from here")
  forward(tab, 2)
  expect melody() == "C5 E5"
}

test "children join and leave between counts" {
  tab = open_tab("/")
  tab.click("Add a child")
  expect tab.value("Name") == "Hugo" and names(tab).ends_with("Gia Hugo")
  tab.click("Favorite Hugo")
  for _ in 0..6 { tab.click("Remove") }
  expect names(tab) == "Ada Bo" and tab.is_disabled("Remove") and tab.count(css(".crown")) == 0
  forward(tab, 1)
  expect tab.is_disabled("Add a child")
  forward(tab, 13)
  expect news(tab) == "Ada is left singing!"
  tab.click("Add a child")
  expect names(tab) == "Ada Bo Cleo" and tab.count(css(".child.out")) == 0 and chord() == ""
}

fn open_with_cleo_on_b5() -> BrowserTab {
  tab = open_tab("/")
  tab.click("Cleo, G4")
  tab.click("B5")
  tab
}

test "my notes outlast the tunings and a reload, and are offered only if they'd change one" {
  tab = open_with_cleo_on_b5()
  expect not tab.is_visible("My notes")
  tab.click("Lullaby")
  tab.click("Moonlit")
  tab.reload()
  tab.click("My notes")
  expect shirts(tab) == "C4 E4 B5 A4 C5 E5 D5" and not tab.is_visible("My notes")
  expect shirts(open_tab("/")) == shirts(tab)
}

test "each of my notes goes back to its own child, and the count goes on" {
  tab = open_with_cleo_on_b5()
  tab.click("Lullaby")
  tab.click("Bo, A4")
  tab.click("Remove")
  tab.click("Add a child")
  tab.type("Name", "Zoe")
  expect tab.is_visible("Zoe, C4")
  for _ in 0..3 { tab.click("Forward") }
  tab.click("My notes")
  expect names(tab) == "Ada Cleo Dev Esme Finn Gia Zoe" and shirts(tab) == "C4 B5 A4 C5 E5 D5 C4"
  expect progress(tab) == "Verse 1 of 6 · 3 of 14 sung"
  expect tab.texts(css(".forward .landing")) == ["to Esme"]
}

test "any pick on the piano makes the notes mine, even if they're a tuning's" {
  tab = open_with_cleo_on_b5()
  tab.click("Lullaby")
  tab.click("F4")
  tab.click("Moonlit")
  tab.click("My notes")
  expect shirts(tab) == "D4 A4 F4 C5 E5 D5 G4"
}

test "notes that nobody picked aren't mine, though they're no longer a tuning" {
  tab = open_tab("/")
  tab.click("Remove")
  tab.reload()
  tab.click("Lullaby")
  expect not tab.is_visible("My notes")
}

test "the notes of a ring that was saved before are mine, unless they're a tuning" {
  var before = Game.first()
  before.retune(:moonlit)
  is_tuning = each(false, true)
  if not is_tuning { before.remove_child(1) }
  tab = open_saved(before.setup())
  tab.click("Lullaby")
  tab.reload()
  expect tab.is_visible("My notes") == not is_tuning
  if is_tuning { return }
  tab.click("My notes")
  expect shirts(tab) == "E4 B4 C5 E5 F4 F5"
}

test "a saved ring that can't be played has no notes to give the first one" {
  tab = open_saved_text(`{"rhyme":"la","children":[{"name":"Pip","note":61,"look":0}]}`)
  expect tab.is_visible("Ada, C4") and not tab.is_visible("My notes")
}

test "my notes aren't in a link, and aren't offered or changed there" {
  tab = open_with_cleo_on_b5()
  tab.click("Lullaby")
  unpicked = open_tab("/", browser: "another")
  unpicked.click("Lullaby")
  link = copy_link(tab)
  expect link == copy_link(unpicked)
  tab.visit(link)
  expect not tab.is_visible("My notes")
  tab.click("C6")
  tab.click("Moonlit")
  expect not tab.is_visible("My notes")
  tab.click("Back to my own ring")
  tab.click("My notes")
  expect shirts(tab) == "C4 E4 B5 A4 C5 E5 D5"
}

test "notes that were picked in two tabs are both kept" {
  counting = open_tab("/")
  forward(counting, 1)
  other = open_with_cleo_on_b5()
  counting.click("C6")
  other.click("Lullaby")
  other.click("My notes")
  expect shirts(other) == "C6 E4 B5 A4 C5 E5 D5"
}

test "a pick for a child who has left doesn't replace my notes" {
  counting = open_tab("/")
  forward(counting, 1)
  other = open_with_cleo_on_b5()
  other.click("Ada, C4")
  other.click("Remove")
  other.click("Lullaby")
  counting.click("C6")
  other.click("My notes")
  expect shirts(other) == "E4 B5 A4 C5 E5 D5"
}

test "the tunings stay where they are when My notes appears" {
  set_time_limit(2m)
  tab = open_with_cleo_on_b5()
  tab.resize(each(340, 560, 1366), 2400)
  before = tab.bounding_box("Moonlit")
  tab.click("Moonlit")
  expect tab.is_visible("My notes") and tab.bounding_box("Moonlit") == before
}

test "My notes undoes a tuning that its own tab hasn't taken up" {
  counting = open_tab("/")
  forward(counting, 1)
  other = open_with_cleo_on_b5()
  other.click("Lullaby")
  counting.click("My notes")
  expect shirts(counting) == "C4 E4 B5 A4 C5 E5 D5" and shirts(other) == shirts(counting)
}
