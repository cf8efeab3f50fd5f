import test_tabs { BrowserTab, css, open_tab, role, wait }
import ./choir { Choir }
import ./helpers {
  SilentChoir, copy_link, forward, link_to, melody, news, outs, progress, saved_text, singer,
  stock_ring, tricks, tune, use_rhyme,
}

with test_tabs, Choir = SilentChoir {}

test "it keeps the tempo, and a skip takes the place of a beat" {
  tab = open_tab("/")
  tab.type("Tempo", "120")
  tab.click("Sing it for me")
  wait(1200ms)
  expect melody() == "C4 E4 G4"
  tab.press("s")
  wait(400ms)
  expect melody() == "C4 E4 G4 C5"
  wait(200ms)
  expect melody() == "C4 E4 G4 C5 E5"
  tab.click("Pause")
  wait(5s)
  expect melody() == "C4 E4 G4 C5 E5"
}

test "it takes a breath between lines, and a longer one between verses" {
  tab = open_tab("/")
  use_rhyme(tab, "one two\nthree")
  tab.click("Sing it for me")
  times = [0ms, 300ms, 900ms, 1800ms, 2100ms]
  expect Choir.sing.calls.size == 1
  for sung in 1..times.size {
    wait(times[sung] - times[sung - 1] - 1ms)
    expect Choir.sing.calls.size == sung
    wait(1ms)
    expect Choir.sing.calls.size == sung + 1
  }
}

test "it stops at the end, and can be asked to sing again" {
  tab = open_tab("/")
  use_rhyme(tab, "one two three")
  tab.click("Sing it for me")
  wait(20s)
  expect news(tab) == "Dev is left singing!"
  tab.click("Sing it for me")
  wait(400ms)
  expect progress(tab) == "Verse 1 of 6 · 2 of 3 sung"
}

test "it stops when the player turns to something else" {
  tab = open_tab("/")
  tab.click("Sing it for me")
  match each("start over", "hide", "edit") {
    "start over" => tab.click("Start over")
    "hide" => tab.hide()
    else => tab.click("Change rhyme")
  }

  wait(5s)
  expect Choir.sing.calls.size == 1
}

test "it stops when the page goes from one ring to another" {
  tab = open_tab(link_to(stock_ring(5, "la ".repeat(8))))
  tab.click("Sing it for me")
  tab.click("Back to my own ring")
  wait(3s)
  expect progress(tab) == "Verse 1 of 6 · 0 of 14 sung" and tab.is_visible("Sing it for me")
  tab.click("Sing it for me")
  tab.back()
  wait(3s)
  expect progress(tab) == "Verse 1 of 4 · 0 of 8 sung"
}

fn news_at_the_end(tab: BrowserTab) -> Text {
  wait(1m)
  news(tab)
}

test "it sings the rescue while the switch is on" {
  tab = open_tab("/")
  tab.click("Favorite Dev")
  expect tune(tab) == "C4 E4 G4 A4 C5 E5 D5 C4 E4 G4 A4 C5 E5 D5"
  tab.click(role(:switch, "Save my favorite"))
  expect tune(tab) == "C4 E4 G4 A4 C5 E5 C5 A4 G4 E4 C4 D5 E5 C5"
  for _ in 0..2 {
    tab.click("Sing it for me")
    expect news_at_the_end(tab) == "Dev is left singing!"
    expect outs(tab) == "1. Esme 2. Cleo 3. Finn 4. Bo 5. Gia 6. Ada"
  }

  tab.click("Save my favorite")
  tab.click("Sing it for me")
  expect news_at_the_end(tab) == "Ada is left singing!"
}

test "its very first tap can be a trick, even when it has to start over" {
  tab = open_tab("/")
  forward(tab, each(0, 84))
  tab.click("Favorite Bo")
  tab.click("Save my favorite")
  tab.click("Sing it for me")
  expect singer(tab) == "Bo" and tab.texts(css(".bubble")) == ["Ap"]
}

test "it goes on with the new rescue after a tap of the player's" {
  tab = open_tab("/")
  tab.click("Favorite Bo")
  tab.click("Save my favorite")
  tab.click("Sing it for me")
  tab.click("Start over")
  tab.click("Favorite Dev")
  tab.click("Sing it for me")
  wait(400ms)
  tab.click("Skip")
  expect singer(tab) == "Dev" and tricks(tab) == [`Reverse on "when" (verse 1, syllable 10)`]
  expect news_at_the_end(tab) == "Dev is left singing!"
}

test "it follows a change that's made just before a beat" {
  tab = open_tab("/")
  tab.click("Favorite Dev")
  tab.click("Save my favorite")
  tab.click("Sing it for me")
  wait(1700ms)
  expect tab.texts(css(".bubble")) == ["and"]
  (control, next, left) = each(
    ("Move the hand", "Cleo", "Dev"),
    ("Favorite Ada", "Gia", "Ada"),
    ("Save my favorite", "Gia", "Ada"),
  )
  tab.click(control)
  wait(200ms)
  expect singer(tab) == next and news_at_the_end(tab) == "{left} is left singing!"
}

test "the switch is neither saved nor put in a link" {
  tab = open_tab("/")
  tab.click("Favorite Dev")
  (link, saved) = (copy_link(tab), saved_text(tab))
  tab.click("Save my favorite")
  expect tab.is_checked("Save my favorite")
  expect copy_link(tab) == link and saved_text(tab) == saved
  tab.reload()
  expect not tab.is_checked("Save my favorite")
}

test "the player's own keys do what they say, even from the switch" {
  tab = open_tab("/")
  for _ in 0..5 {
    tab.press_in("Bo, E4", "enter")
    tab.click("Next child")
    tab.click("Remove")
  }

  use_rhyme(tab, "one two")
  tab.click("Favorite Bo")
  tab.click("Forward")
  expect tricks(tab) == [`Skip on "two" (verse 1, syllable 2)`]
  tab.click("Save my favorite")
  if each(true, false) { tab.click("Forward") } else { tab.press_in("Save my favorite", "f") }
  expect outs(tab) == "1. Bo" and tricks(tab).is_empty()
}

test "it taps Forward for a favorite who is out" {
  tab = open_tab("/")
  tab.click("Favorite Gia")
  forward(tab, 14)
  expect tricks(tab).is_empty()
  tab.click("Save my favorite")
  tab.click("Sing it for me")
  expect news_at_the_end(tab) == "Ada is left singing!"
}
