import test_tabs { BrowserTab, css, open_tab }
import ./choir { Choir }
import ./helpers { SilentChoir, forward, use_rhyme }

with test_tabs, Choir = SilentChoir {}

fn advice(tab: BrowserTab) -> Text { tab.texts(css(".advice p")).join("") }
fn flagged(tab: BrowserTab) -> List<Text> { tab.texts(css(".child:has(.flag) .name")) }
fn crowned_keys(tab: BrowserTab) -> List<Text> { tab.texts(css(".key:has(.crown) strong")) }

test "starting at the flag leaves the favorite singing" {
  tab = open_tab("/")
  use_rhyme(tab, "one two three")
  expect flagged(tab).is_empty()
  tab.click("Favorite Bo")
  expect advice(tab) == "Start on Finn to leave Bo singing. As it stands, Dev will be left."
  expect flagged(tab) == ["Finn"] and tab.texts(css(".child:has(.crown) .name")) == ["Bo"]
  tab.click("Move the hand")
  expect advice(tab) == "On course. Start on Finn and keep tapping Forward, and Bo will be left."
  expect tab.texts(css(".progress")) == ["Verse 1 of 6 · 0 of 3 sung"]
  forward(tab, 18)
  expect tab.texts(css(".news")) == ["Bo is left singing!"]
  expect advice(tab) == "Your favorite, Bo, has the last note." and flagged(tab).is_empty()
}

test "the suggestion is updated after a skip and after a reversal" {
  tab = open_tab("/")
  use_rhyme(tab, "one two three")
  tab.click("Favorite Dev")
  tab.click("Skip")
  expect advice(tab) == "Go to Bo next to leave Dev singing. As it stands, Esme will be left."
  expect flagged(tab) == ["Bo"]
  tab.click("Reverse")
  expect advice(tab) == "Go to Esme next to leave Dev singing. As it stands, Finn will be left."
  expect flagged(tab) == ["Esme"]
  tab.click("Move the hand")
  forward(tab, 16)
  expect tab.texts(css(".news")) == ["Dev is left singing!"]
}

test "a crown marks each key that keeps the favorite on course" {
  tab = open_tab("/")
  use_rhyme(tab, "one two three")
  expect crowned_keys(tab).is_empty()
  tab.click("Favorite Dev")
  expect crowned_keys(tab) == ["Reverse", "Forward"]
  tab.click("Favorite Esme")
  expect crowned_keys(tab) == ["Skip"]
  tab.click("Skip")
  forward(tab, 17)
  expect tab.texts(css(".news")) == ["Esme is left singing!"]
}

test "a favorite who is out gets no flag, and a second press clears the choice" {
  tab = open_tab("/")
  tab.click("Favorite Gia")
  forward(tab, 14)
  expect advice(tab) == "Gia is out. Pick someone else, or start over." and flagged(tab).is_empty()
  tab.click("Favorite Gia")
  expect advice(tab) == "Pick a favorite, and a flag will show where to start."
}

test "the page says in writing what a key's crown means" {
  tab = open_tab("/")
  expect not tab.has_text(css(".legend"), "crown")
  tab.click("Favorite Ada")
  expect crowned_keys(tab).has("Forward")
  expect tab.has_text(css(".legend"), "A key with a crown keeps your favorite on course.")
}
