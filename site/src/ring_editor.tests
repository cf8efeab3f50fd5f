import test_tabs { BrowserTab, css, open_tab, wait }
import ./choir { Choir }
import ./count { Seat }
import ./game { Game }
import ./helpers {
  SilentChoir, chord, copy_link, forward, link_to, lyrics, melody, names, news, open_saved,
  open_saved_text, progress, scroll, shirts, stock_ring, use_rhyme,
}

with test_tabs, Choir = SilentChoir {}

test "a child sings the note that they're given" {
  tab = open_tab("/")
  tab.click("Bo, E4")
  tab.click("F♯5")
  expect shirts(tab) == "C4 F♯5 G4 A4 C5 E5 D5" and melody() == "F♯5"
  expect progress(tab) == "Verse 1 of 6 · 0 of 14 sung"
  forward(tab, 3)
  expect melody() == "F♯5 C4 F♯5 G4"
  tab.click("Do re mi")
  expect shirts(tab) == "C4 D4 E4 F4 G4 A4 B4"
  expect tab.texts(css(".tunings [aria-pressed=true]")) == ["Do re mi"]
}

test "a new note for a child who is out changes the chord, and not the melody" {
  tab = open_tab("/")
  use_rhyme(tab, "one two")
  forward(tab, 2)
  tab.press_in("Bo, E4, out", "enter")
  tab.click("B5")
  expect chord() == "B5" and melody() == "C4 E4"
  expect tab.is_disabled("Count from here")
}

test "typing a name taps no keys, until Enter gives them back" {
  tab = open_tab("/")
  tab.click("Previous child")
  tab.type("Name", "Frasier")
  expect names(tab) == "Ada Bo Cleo Dev Esme Finn Frasier" and melody() == ""
  tab.press("enter")
  tab.press("r")
  expect melody() == "D5"
  tab.click("Next child")
  expect tab.value("Name") == "Ada"
}

test "the count can start from any child" {
  tab = open_tab("/")
  tab.click("Esme, C5")
  tab.click("Count from here")
  forward(tab, 2)
  expect melody() == "C5 E5"
}

test "children join and leave between counts" {
  tab = open_tab("/")
  tab.click("Add a child")
  expect tab.value("Name") == "Hugo" and names(tab).ends_with("Gia Hugo")
  tab.click("Favorite Hugo")
  for _ in 0..6 { tab.click("Remove") }
  expect names(tab) == "Ada Bo" and tab.is_disabled("Remove") and tab.count(css(".crown")) == 0
  forward(tab, 1)
  expect tab.is_disabled("Add a child")
  forward(tab, 13)
  expect news(tab) == "Ada is left singing!"
  tab.click("Add a child")
  expect names(tab) == "Ada Bo Cleo" and tab.count(css(".child.out")) == 0 and chord() == ""
}

fn open_with_cleo_on_b5() -> BrowserTab {
  tab = open_tab("/")
  tab.click("Cleo, G4")
  tab.click("B5")
  tab
}

test "my notes outlast the tunings and a reload, and are offered only if they'd change one" {
  tab = open_with_cleo_on_b5()
  expect not tab.is_visible("My notes")
  tab.click("Lullaby")
  tab.click("Moonlit")
  tab.reload()
  tab.click("My notes")
  expect shirts(tab) == "C4 E4 B5 A4 C5 E5 D5" and not tab.is_visible("My notes")
  expect shirts(open_tab("/")) == shirts(tab)
}

test "each of my notes goes back to its own child, and the count goes on" {
  tab = open_with_cleo_on_b5()
  tab.click("Lullaby")
  tab.click("Bo, A4")
  tab.click("Remove")
  tab.click("Add a child")
  tab.type("Name", "Zoe")
  expect tab.is_visible("Zoe, C4")
  for _ in 0..3 { tab.click("Forward") }
  tab.click("My notes")
  expect names(tab) == "Ada Cleo Dev Esme Finn Gia Zoe" and shirts(tab) == "C4 B5 A4 C5 E5 D5 C4"
  expect progress(tab) == "Verse 1 of 6 · 3 of 14 sung"
  expect tab.texts(css(".forward .landing")) == ["to Esme"]
}

test "any pick on the piano makes the notes mine, even if they're a tuning's" {
  tab = open_with_cleo_on_b5()
  tab.click("Lullaby")
  tab.click("F4")
  tab.click("Moonlit")
  tab.click("My notes")
  expect shirts(tab) == "D4 A4 F4 C5 E5 D5 G4"
}

test "notes that nobody picked aren't mine, though they're no longer a tuning" {
  tab = open_tab("/")
  tab.click("Remove")
  tab.reload()
  tab.click("Lullaby")
  expect not tab.is_visible("My notes")
}

test "the notes of a ring that was saved before are mine, unless they're a tuning" {
  var before = Game.first()
  before.retune(:moonlit)
  is_tuning = each(false, true)
  if not is_tuning { before.remove_child(1) }
  tab = open_saved(before.setup())
  tab.click("Lullaby")
  tab.reload()
  expect tab.is_visible("My notes") == not is_tuning
  if is_tuning { return }
  tab.click("My notes")
  expect shirts(tab) == "E4 B4 C5 E5 F4 F5"
}

test "a saved ring that can't be played has no notes to give the first one" {
  tab = open_saved_text(`{"rhyme":"la","children":[{"name":"Pip","note":61,"look":0}]}`)
  expect tab.is_visible("Ada, C4") and not tab.is_visible("My notes")
}

test "my notes aren't in a link, and aren't offered or changed there" {
  tab = open_with_cleo_on_b5()
  tab.click("Lullaby")
  unpicked = open_tab("/", browser: "another")
  unpicked.click("Lullaby")
  link = copy_link(tab)
  expect link == copy_link(unpicked)
  tab.visit(link)
  expect not tab.is_visible("My notes")
  tab.click("C6")
  tab.click("Moonlit")
  expect not tab.is_visible("My notes")
  tab.click("Back to my own ring")
  tab.click("My notes")
  expect shirts(tab) == "C4 E4 B5 A4 C5 E5 D5"
}

test "notes that were picked in two tabs are both kept" {
  counting = open_tab("/")
  forward(counting, 1)
  other = open_with_cleo_on_b5()
  counting.click("C6")
  other.click("Lullaby")
  other.click("My notes")
  expect shirts(other) == "C6 E4 B5 A4 C5 E5 D5"
}

test "a pick for a child who has left doesn't replace my notes" {
  counting = open_tab("/")
  forward(counting, 1)
  other = open_with_cleo_on_b5()
  other.click("Ada, C4")
  other.click("Remove")
  other.click("Lullaby")
  counting.click("C6")
  other.click("My notes")
  expect shirts(other) == "E4 B5 A4 C5 E5 D5"
}

test "the tunings stay where they are when My notes appears" {
  set_time_limit(2m)
  tab = open_with_cleo_on_b5()
  tab.resize(each(340, 560, 1366), 2400)
  before = tab.bounding_box("Moonlit")
  tab.click("Moonlit")
  expect tab.is_visible("My notes") and tab.bounding_box("Moonlit") == before
}

test "My notes undoes a tuning that its own tab hasn't taken up" {
  counting = open_tab("/")
  forward(counting, 1)
  other = open_with_cleo_on_b5()
  other.click("Lullaby")
  counting.click("My notes")
  expect shirts(counting) == "C4 E4 B5 A4 C5 E5 D5" and shirts(other) == shirts(counting)
}

// Clicks again and again on the spot where the button is at first.
fn click_in_place(tab: BrowserTab, button: Str, times: Int, pause: Duration = 1s) {
  tab.hover(button)
  box = tab.bounding_box(button)
  for _ in 0..times {
    tab.pointer_down()
    tab.pointer_up()
    wait(pause)
    now = tab.bounding_box(button)
    expect (now.x - box.x).abs() < 1.0 and (now.y - box.y).abs() < 1.0
  }
}

test "a second click on Remove removes a second child, and keeps my notes" {
  set_time_limit(2m)
  tab = open_tab("/")
  tab.resize(1440, 900)
  for control in ["Cleo, G4", "A5", "Lullaby", "Favorite Bo", "Ada, D4"] { tab.click(control) }
  click_in_place(tab, "Remove", 2)
  tab.click("My notes")
  expect names(tab) == "Cleo Dev Esme Finn Gia" and shirts(tab) == "A5 A4 C5 E5 D5"
}

test "clicks on one spot fill the ring, and clicks on another empty it" {
  set_time_limit(2m)
  tab = open_tab("/")
  (width, height) = each((1440, 900), (390, 780))
  tab.resize(width, height)
  tab.click("Favorite Gia")
  click_in_place(tab, "Add a child", 5)
  expect tab.count(css(".child")) == 12
  click_in_place(tab, "Remove", 10)
  expect names(tab) == "Ada Bo"
}

// What's above the buttons changes with the ring: the faces, the advice, the tricks, the help about
// crowns, and the rhyme's page after a finished count. So does the song, which is the page's foot.
test "the buttons stay still in every size of ring, at the page's top and at its foot" {
  set_time_limit(3m)
  (width, height) = each((1440, 900), (390, 780))
  (rhyme, favorite, taps) = each<(Str, Seat?, Int)>(
    ("one two three", none, 33),
    ("la", 0, 0),
    ("one\ntwo\nthree\nfour\nfive", 5, 55),
  )
  tab = open_tab(link_to(stock_ring(12, rhyme, favorite: favorite)))
  tab.resize(width, height)
  tab.set_reduced_motion(true)
  forward(tab, taps)
  scroll(tab, each(-9000.0, 9000.0))
  click_in_place(tab, "Remove", 10, pause: 20ms)
  tab.click(css(".face:first-child"))
  click_in_place(tab, "Add a child", 10, pause: 20ms)
  expect tab.count(css(".child")) == 12
  click_in_place(tab, "Count from here", 1, pause: 20ms)
}

test "Add a child stays still while it lets in another tab's longer rhyme" {
  set_time_limit(2m)
  tab = open_tab("/")
  use_rhyme(tab, "la")
  forward(tab, 6)
  use_rhyme(open_tab("/"), "one\ntwo\nthree")
  click_in_place(tab, "Add a child", 1)
  expect lyrics(tab) == "one two three"
}

fn foot_of(tab: BrowserTab, selector: Str) -> F64 {
  box = tab.bounding_box(css(selector))
  box.y + box.height
}

test "the room that kept a button still is given back" {
  set_time_limit(2m)
  tab = open_tab(link_to(stock_ring(12, "one two")))
  click_in_place(tab, "Remove", 5, pause: 20ms)
  expect tab.bounding_box(css("#ring-editor")).y - foot_of(tab, ".card:has(.faces)") > 12.0
  forward(tab, 1)
  expect tab.bounding_box(css("#ring-editor")).y - foot_of(tab, ".card:has(.faces)") == 12.0

  tab.click("Start over")
  click_in_place(tab, "Add a child", 5, pause: 20ms)
  scroll(tab, 9000.0)
  click_in_place(tab, "Remove", 10, pause: 20ms)
  expect foot_of(tab, "main") - foot_of(tab, ".song") > 40.0
  scroll(tab, -9000.0)
  expect foot_of(tab, "main") - foot_of(tab, ".song") == 40.0
}
