import test_tabs { BrowserTab, css, open_tab, wait }
import ./choir { Choir }
import ./count { Seat }
import ./helpers {
  SilentChoir, forward, link_to, lyrics, names, scroll, shirts, stock_ring, use_rhyme,
}

with test_tabs, Choir = SilentChoir {}

// Clicks again and again on the spot where the button is at first.
fn click_in_place(tab: BrowserTab, button: Str, times: Int, pause: Duration = 1s) {
  tab.hover(button)
  box = tab.bounding_box(button)
  for _ in 0..times {
    tab.pointer_down()
    tab.pointer_up()
    wait(pause)
    now = tab.bounding_box(button)
    expect (now.x - box.x).abs() < 1.0 and (now.y - box.y).abs() < 1.0
  }
}

fn foot_of(tab: BrowserTab, selector: Str) -> F64 {
  box = tab.bounding_box(css(selector))
  box.y + box.height
}

test "a second click on Remove removes a second child, and keeps my notes" {
  set_time_limit(2m)
  tab = open_tab("/")
  tab.resize(1440, 900)
  for control in ["Cleo, G4", "A5", "Lullaby", "Favorite Bo", "Ada, D4"] { tab.click(control) }
  click_in_place(tab, "Remove", 2)
  tab.click("My notes")
  expect names(tab) == "Cleo Dev Esme Finn Gia" and shirts(tab) == "A5 A4 C5 E5 D5"
}

test "clicks on one spot fill the ring, and clicks on another empty it" {
  set_time_limit(2m)
  tab = open_tab("/")
  (width, height) = each((1440, 900), (390, 780))
  tab.resize(width, height)
  tab.click("Favorite Gia")
  click_in_place(tab, "Add a child", 5)
  expect tab.count(css(".child")) == 12
  click_in_place(tab, "Remove", 10)
  expect names(tab) == "Ada Bo"
}

// What's above the buttons changes with the ring: the faces, the advice, the tricks, the help about
// crowns, and the rhyme's page after a finished count. So does the song, which is the page's foot.
test "the buttons stay still in every size of ring, at the page's top and at its foot" {
  set_time_limit(3m)
  (width, height) = each((1440, 900), (390, 780))
  (rhyme, favorite, taps) = each<(Str, Seat?, Int)>(
    ("one two three", none, 33),
    ("la", 0, 0),
    ("one\ntwo\nthree\nfour\nfive", 5, 55),
  )
  tab = open_tab(link_to(stock_ring(12, rhyme, favorite: favorite)))
  tab.resize(width, height)
  tab.set_reduced_motion(true)
  forward(tab, taps)
  scroll(tab, each(-9000.0, 9000.0))
  click_in_place(tab, "Remove", 10, pause: 20ms)
  tab.click(css(".face:first-child"))
  click_in_place(tab, "Add a child", 10, pause: 20ms)
  expect tab.count(css(".child")) == 12
  click_in_place(tab, "Count from here", 1, pause: 20ms)
}

test "Add a child stays still while it lets in another tab's longer rhyme" {
  set_time_limit(2m)
  tab = open_tab("/")
  use_rhyme(tab, "la")
  forward(tab, 6)
  use_rhyme(open_tab("/"), "one\ntwo\nthree")
  click_in_place(tab, "Add a child", 1)
  expect lyrics(tab) == "one two three"
}

test "the room that kept a button still is given back" {
  set_time_limit(2m)
  tab = open_tab(link_to(stock_ring(12, "one two")))
  click_in_place(tab, "Remove", 5, pause: 20ms)
  expect tab.bounding_box(css("#ring-editor")).y - foot_of(tab, ".card:has(.faces)") > 12.0
  forward(tab, 1)
  expect tab.bounding_box(css("#ring-editor")).y - foot_of(tab, ".card:has(.faces)") == 12.0

  tab.click("Start over")
  click_in_place(tab, "Add a child", 5, pause: 20ms)
  scroll(tab, 9000.0)
  click_in_place(tab, "Remove", 10, pause: 20ms)
  expect foot_of(tab, "main") - foot_of(tab, ".song") > 40.0
  scroll(tab, -9000.0)
  expect foot_of(tab, "main") - foot_of(tab, ".song") == 40.0
}
