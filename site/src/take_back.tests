import test_tabs { BrowserTab, css, open_tab, wait }
import ./choir { Choir }
import ./helpers {
  SilentChoir, chord, crowned, due_keys, flagged, forward, landings, melody, news, outs, progress,
  singer, tricks, use_classic,
}

with test_tabs, Choir = SilentChoir {}

fn count_from(tab: BrowserTab, child: Str) {
  tab.press_in(child, "enter")
  tab.click("Count from here")
}

fn drawn_hand(tab: BrowserTab) -> (Text?, Text?) {
  (tab.attribute(css(".hand"), "style"), tab.attribute(css(".way"), "transform"))
}

test "Take back undoes the latest tap, and nobody sings" {
  tab = open_tab("/")
  before = tab.screen()
  tab.press("b")
  expect tab.is_disabled("Take back") and tab.screen() == before
  forward(tab, 3)
  tab.click("Skip")
  expect singer(tab) == "Esme" and tab.texts(css(".bubble")) == ["es,"]
  tab.click("Take back")
  expect singer(tab) == "" and tab.count(css(".bubble")) == 0
  expect melody() == "C4 E4 G4 C5" and Choir.cut_short.calls.size == 1
  expect progress(tab) == "Verse 1 of 6 · 3 of 14 sung"
  expect landings(tab) == ["to Bo", "to Dev", "to Esme"]
}

test "B goes back a tap at a time, to a count that hasn't begun" {
  tab = open_tab("/")
  before = tab.screen()
  for key in ["f", "f", "r", "f"] { tab.press(key) }
  expect melody() == "C4 E4 C4 D5"
  tab.press("b")
  expect landings(tab)[1] == "to Gia"
  tab.press("b")
  expect progress(tab) == "Verse 1 of 6 · 2 of 14 sung" and landings(tab)[1] == "to Cleo"
  for _ in 0..2 { tab.press("b") }
  expect tab.is_disabled("Take back") and tab.is_enabled("Add a child")
  expect landings(tab)[1] == "to Ada" and tab.screen() == before
}

test "B works once while it's held, not in a field, and not in a new count" {
  tab = open_tab("/")
  forward(tab, 5)
  tab.key_down("b")
  for _ in 0..3 { tab.key_repeat("b") }
  tab.key_up("b")
  expect progress(tab) == "Verse 1 of 6 · 4 of 14 sung"
  tab.type("Name", "Bo")
  tab.press_in("Name", "b")
  expect tab.value("Name") == "Bob" and progress(tab) == "Verse 1 of 6 · 4 of 14 sung"
  tab.click("Start over")
  expect tab.is_disabled("Take back")
  forward(tab, 2)
  expect tab.is_enabled("Take back")
  use_classic(tab, "Ip dip")
  expect tab.is_disabled("Take back")
}

test "a trick that was missed is due again" {
  tab = open_tab("/")
  tab.click("Favorite Dev")
  forward(tab, 7)
  tab.click("Take back")
  expect tricks(tab) == [`Reverse on "plums," (verse 1, syllable 7)`]
  expect flagged(tab) == "Cleo"
  expect tab.count(css(".key.reverse .crown")) == 1 and due_keys(tab) == ["Reverse"]
  tab.click("Reverse")
  expect singer(tab) == "Esme"
  forward(tab, 77)
  expect news(tab) == "Dev is left singing!"
}

test "the hand goes back to where it was, though it has been moved since" {
  tab = open_tab("/")
  count_from(tab, "Dev, A4")
  forward(tab, 2)
  count_from(tab, "Ada, C4")
  tab.click("Take back")
  expect progress(tab) == "Verse 1 of 6 · 1 of 14 sung"
  expect landings(tab)[..2] == ["to Cleo", "to Esme"]
  tab.click("Take back")
  expect landings(tab)[1] == "to Dev"
}

// After 14 taps it points at Gia, who is out, until it's moved.
test "the hand is drawn as it was before each tap" {
  set_time_limit(2m)
  tab = open_tab("/")
  forward(tab, each(0, 14))
  if each(false, true) { count_from(tab, "Dev, A4") }
  var earlier = List<(Text?, Text?)>()
  for key in ["s", "r", "f"] {
    earlier.push(drawn_hand(tab))
    tab.press(key)
  }

  count_from(tab, "Cleo, G4")
  for hand in reverse earlier {
    tab.press("b")
    expect drawn_hand(tab) == hand
  }
}

test "a name, a note, the favorite and the chord all stay" {
  tab = open_tab("/")
  forward(tab, 17)
  tab.press_in("Dev, A4", "enter")
  tab.type("Name", "Zoe")
  tab.press_in("Cleo, G4", "enter")
  tab.click("F4")
  tab.click("Favorite Finn")
  holds = Choir.hold.calls.size
  tab.click("Take back")
  expect progress(tab) == "Verse 2 of 6 · 2 of 14 sung"
  expect tab.count(css(".song li:nth-child(2) circle")) == 2
  expect chord() == "D5" and Choir.hold.calls.size == holds
  expect crowned(tab) == "Finn"
  expect landings(tab)[2].starts_with("to Zoe")
  tab.click("Forward")
  expect singer(tab) == "Cleo" and tab.texts(css(".bubble")) == ["peach"]
  expect melody().ends_with("G4 F4 F4")
}

test "a child who is out stays out, in the middle of a song or at its end" {
  tab = open_tab("/")
  (taps, gone) = each((14, "1. Gia"), (84, "1. Gia 2. Bo 3. Finn 4. Cleo 5. Esme 6. Dev"))
  forward(tab, taps)
  before = tab.screen()
  tab.press("b")
  expect tab.is_disabled("Take back") and tab.screen() == before
  forward(tab, 2)
  for _ in 0..4 { tab.press("b") }
  expect tab.is_disabled("Take back") and outs(tab) == gone
}

test "taking back a tap of Sing it for me pauses it" {
  tab = open_tab("/")
  tab.click("Sing it for me")
  wait(700ms)
  expect melody() == "C4 E4 G4"
  if each(true, false) { tab.press("b") } else { tab.click("Take back") }
  wait(5s)
  expect progress(tab) == "Verse 1 of 6 · 2 of 14 sung" and melody() == "C4 E4 G4"
  tab.click("Sing it for me")
  expect singer(tab) == "Cleo" and tab.texts(css(".bubble")) == ["peach"]
  wait(1m)
  expect news(tab) == "Ada is left singing!"
}

test "B doesn't pause Sing it for me when there's nothing to take back" {
  tab = open_tab("/")
  forward(tab, 13)
  tab.click("Sing it for me")
  tab.press("b")
  wait(1m)
  expect news(tab) == "Ada is left singing!"
}
