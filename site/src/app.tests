import test_tabs { BrowserTab, css, open_tab, wait }
import ./helpers {
  SilentChoir, forward, link_to, names, news, next_up, progress, scroll, sitting, stock_ring,
  use_rhyme,
}

with test_tabs, Choir = SilentChoir {}

test "the first count in README.md goes as it's shown" {
  tab = open_tab("/")
  expect names(tab) == "Ada Bo Cleo Dev Esme Finn Gia"
  tab.click("Favorite Dev")
  expect tab.is_visible("Start on Dev to leave Dev singing. As it stands, Ada will be left.")
  tab.click("Move the hand")
  forward(tab, 14)
  expect news(tab) == "Cleo is out, and holds G4."
  tab.click("Sing it for me")
  wait(30s)
  expect news(tab) == "Dev is left singing!"
}

test "the largest ring and the longest rhyme fit a phone" {
  set_time_limit(2m)
  tab = open_tab("/")
  tab.resize(340, 700)
  for _ in 0..5 { tab.click("Add a child") }
  tab.type("Name", "WWWWWWWWWWWW")
  tab.click("Change rhyme")
  tab.type("Your rhyme", "W")
  tab.paste("Your rhyme", "{"o".repeat(60)} {"la ".repeat(119)}")
  tab.click("Use this rhyme")
  tab.click("Favorite WWWWWWWWWWWW")
  tab.click("Reverse")
  expect progress(tab) == "Verse 1 of 11 · 1 of 120 sung"
  expect not tab.overflows_horizontally(css("html"))
  expect not tab.overflows_horizontally(css(".card"))
}

test "the keys are in sight on a small laptop" {
  set_time_limit(2m)
  tab = open_tab("/")
  tab.resize(1366, 640)
  keys = tab.bounding_box(css(".keys"))
  expect keys.y + keys.height <= 640.0
}

test "the tempo stays clear of Start over in a narrow window" {
  set_time_limit(2m)
  tab = open_tab("/")
  for width in [340, 620, 1024] {
    tab.resize(width, 600)
    expect not tab.bounding_box(css(".tempo input")).overlaps(tab.bounding_box("Start over"))
  }
}

// The last rhyme's words are so wide that its card is taller than some of these windows.
test "however far the page is scrolled, no part lies over another, and the picture is by the rhyme" {
  set_time_limit(3m)
  (size, rhyme) = each((2, "la"), (12, "la ".repeat(120)), (12, "{"W".repeat(15)} ".repeat(120)))
  tab = open_tab(link_to(stock_ring(size, rhyme, favorite: 1)))
  for (width, height) in [(1920, 1080), (1440, 900), (1366, 650), (961, 620), (390, 780)] {
    tab.resize(width, height)
    scroll(tab, -9000.0)
    loop {
      parts = tab.bounding_boxes(css(".masthead, .playground > *, .card"))
      for i, part in parts { expect parts[..i].all(other => not other.overlaps(part)) }

      lines = tab.bounding_boxes(css(".line:has(.syllable)"))
      (last_line, picture) = (lines[lines.size - 1], tab.bounding_box(css(".stage")))
      if width > 960 and last_line.y >= F64(height) / 2.0 {
        expect 0.0 <= picture.y and picture.y + picture.height <= F64(height)
      }

      song = tab.bounding_box(css(".song"))
      scroll(tab, 300.0)
      if tab.bounding_box(css(".song")) == song { break }
    }
  }
}

test "nothing is told only to a mouse that hovers" {
  tab = open_tab("/")
  use_rhyme(tab, "one two")
  tab.click("Favorite Gia")
  for _ in 0..=12 {
    expect tab.count(css("main [title], main title")) == 0
    forward(tab, 1)
  }

  tab.click("Change rhyme")
  expect tab.count(css("main [title], main title")) == 0
}

const counting_controls: List<Text> = [
  "Forward", "Skip", "Reverse", "Take back", "Sing it for me", "Start over", "Move the hand",
  "Count from here",
]

fn tab_stops(tab: BrowserTab) -> List<Text> {
  tab.focus("Copy link")
  var names = List<Text>()
  while tab.count(css(":focus")) == 1 and not names.has(tab.name_of(css(":focus"))) {
    names.push(tab.name_of(css(":focus")))
    tab.press("tab")
  }

  names
}

// No claim can say who may assign to play.game. So this finds the controls for itself, and covers
// one that's added later.
test "no other control brings a child back, uses a syllable or moves the hand" {
  set_time_limit(3m)
  tab = open_tab("/")
  use_rhyme(tab, "one two")
  forward(tab, 3)
  controls = tab_stops(tab).filter(name => not counting_controls.has(name))
  expect controls.has("Bo, E4, out") and controls.has("Moonlit")
  for control in controls {
    tab.press_in(control, "enter")
    tab.press("escape")
    expect sitting(tab) == "Bo" and next_up(tab) == "Dev"
    expect progress(tab) == "Verse 2 of 6 · 1 of 2 sung"
  }
}
