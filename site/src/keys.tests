import test_tabs { css, open_tab, wait }
import ./choir { Choir }
import ./helpers {
  SilentChoir, forward, landings, melody, names, news, next_up, progress, singer, sitting,
}

with test_tabs, Choir = SilentChoir {}

test "each key lands on the child that it names" {
  tab = open_tab("/")
  tab.click("Forward")
  expect landings(tab) == ["to Gia", "to Bo", "to Cleo"]
  tab.click("Skip")
  expect singer(tab) == "Cleo"
  expect landings(tab) == ["to Bo", "to Dev", "to Esme"]
  tab.click("Reverse")
  expect singer(tab) == "Bo"
  expect landings(tab) == ["to Cleo", "to Ada", "to Gia"]
  expect next_up(tab) == "Ada" and tab.texts(css(".bubble")) == ["peach"]
}

test "the child who gets the last syllable sits out" {
  tab = open_tab("/")
  expect names(tab) == "Ada Bo Cleo Dev Esme Finn Gia"
  for _ in 0..13 { tab.click("Forward") }
  expect tab.texts(css(".bubble")) == ["day"] and tab.count(css(".child.out")) == 0
  tab.click("Forward")
  expect tab.texts(css(".bubble")) == ["comes."] and sitting(tab) == "Gia"
  expect news(tab) == "Gia is out, and holds D5."
  tab.click("Start over")
  expect tab.count(css(".child.out")) == 0 and tab.count(css(".bubble")) == 0
}

test "the count stops when one child is left" {
  tab = open_tab("/")
  forward(tab, 90)
  expect news(tab) == "Ada is left singing!"
  expect tab.count(css(".child.out")) == 6 and tab.is_disabled("Forward")
}

test "a click on the top edge of a key is one tap, and so is Enter" {
  set_time_limit(2m)
  tab = open_tab("/")
  tab.resize(1440, 900)
  for key in ["Forward", "Skip", "Reverse"] {
    tab.point_at(key, tab.bounding_box(key).width / 2.0, 2.0)
    tab.pointer_down()
    wait(100ms)
    tab.pointer_up()
  }

  expect melody() == "C4 G4 E4" and progress(tab) == "Verse 1 of 6 · 3 of 14 sung"
  tab.press_in("Forward", "enter")
  expect melody() == "C4 G4 E4 C4" and progress(tab) == "Verse 1 of 6 · 4 of 14 sung"
}

test "a click is one tap wherever it lands on a key, and however soon after the last" {
  set_time_limit(3m)
  tab = open_tab("/")
  tab.click("Favorite Gia")
  key = each("Reverse", "Forward", "Skip")
  (width, height) = (tab.bounding_box(key).width, tab.bounding_box(key).height)
  var spots: List<(F64, F64)> = [(width / 2.0, height - 1.0), (6.0, 6.0), (width - 6.0, 6.0)]
  spots += [(1.0, height / 2.0), (width - 1.0, height / 2.0), (width / 2.0, 1.0)]

  // Reverse is due, and its "now" stands out above it.
  if key == "Reverse" { spots.insert(0, (width / 2.0, -11.0)) }
  for i, (x, y) in spots {
    tab.point_at(key, x, y)
    for _ in 0..if i == spots.size - 1 { 3 } else { 1 } {
      sung = Choir.sing.calls.size
      tab.pointer_down()
      wait(100ms)
      tab.pointer_up()
      expect Choir.sing.calls.size == sung + 1
    }

    wait(100ms)
  }
}

test "Enter or Space on a key is one tap, however long it's held" {
  tab = open_tab("/")
  key = each("enter", "space")
  tab.focus("Forward")
  tab.key_down(key)
  for _ in 0..3 { tab.key_repeat(key) }
  tab.key_up(key)
  expect melody() == "C4"
}
