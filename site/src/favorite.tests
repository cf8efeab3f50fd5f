import test_tabs { BrowserTab, css, open_tab }
import ./choir { Choir }
import ./helpers {
  SilentChoir, crowned, due_keys, flagged, forward, marks, news, outs, progress, singer, sitting,
  tricks, use_rhyme,
}

with test_tabs, Choir = SilentChoir {}

fn advice(tab: BrowserTab) -> Text { tab.texts(css(".advice p")).join("") }
fn crowned_keys(tab: BrowserTab) -> List<Text> { tab.texts(css(".key:has(.crown) strong")) }

test "starting at the flag leaves the favorite singing" {
  tab = open_tab("/")
  use_rhyme(tab, "one two three")
  expect flagged(tab).is_empty()
  tab.click("Favorite Bo")
  expect advice(tab) == "Start on Finn to leave Bo singing. As it stands, Dev will be left."
  expect flagged(tab) == "Finn" and crowned(tab) == "Bo"
  tab.click("Move the hand")
  expect advice(tab) == "On course. Start on Finn and keep tapping Forward, and Bo will be left."
  expect progress(tab) == "Verse 1 of 6 · 0 of 3 sung"
  forward(tab, 18)
  expect news(tab) == "Bo is left singing!"
  expect advice(tab) == "Your favorite, Bo, has the last note." and flagged(tab).is_empty()
}

test "the suggestion is updated after a skip and after a reversal" {
  tab = open_tab("/")
  use_rhyme(tab, "one two three")
  tab.click("Favorite Dev")
  tab.click("Skip")
  expect advice(tab) == "Go to Bo next to leave Dev singing. As it stands, Esme will be left."
  expect flagged(tab) == "Bo"
  tab.click("Reverse")
  expect advice(tab) == "Go to Esme next to leave Dev singing. As it stands, Finn will be left."
  expect flagged(tab) == "Esme"
  tab.click("Move the hand")
  forward(tab, 16)
  expect news(tab) == "Dev is left singing!"
}

test "a crown marks each key that keeps the favorite on course" {
  tab = open_tab("/")
  use_rhyme(tab, "one two three")
  expect crowned_keys(tab).is_empty()
  tab.click("Favorite Dev")
  expect crowned_keys(tab) == ["Reverse", "Forward"]
  tab.click("Favorite Esme")
  expect crowned_keys(tab) == ["Skip"]
  tab.click("Skip")
  forward(tab, 17)
  expect news(tab) == "Esme is left singing!"
}

test "a favorite who is out gets no flag, and a second press clears the choice" {
  tab = open_tab("/")
  tab.click("Favorite Gia")
  forward(tab, 14)
  expect advice(tab) == "Gia is out. Pick someone else, or start over." and flagged(tab).is_empty()
  tab.click("Favorite Gia")
  expect advice(tab) == "Pick a favorite, and a flag will show where to start."
}

test "the page says in writing what a key's crown means" {
  tab = open_tab("/")
  expect not tab.has_text(css(".legend"), "crown")
  tab.click("Favorite Ada")
  expect crowned_keys(tab).has("Forward")
  expect tab.has_text(css(".legend"), "A key with a crown keeps your favorite on course.")
}

test "one reversal rescues Dev" {
  tab = open_tab("/")
  expect tab.count(css(".tricks")) == 0
  tab.click("Favorite Dev")
  expect tricks(tab) == [`Reverse on "plums," (verse 1, syllable 7)`] and flagged(tab) == "Dev"
  expect marks(tab) == "plums, Reverse" and due_keys(tab).is_empty()
  forward(tab, 6)
  expect due_keys(tab) == ["Reverse"] and tab.texts(css("#now")) == ["now"]
  expect tab.attribute("Reverse", "aria-describedby") == "now landing-reverse"
  expect tab.attribute("Skip", "aria-describedby") == "landing-skip"
  expect tab.texts(css(".keys [aria-live]")) == ["Reverse now"]
  tab.click("Reverse")
  expect marks(tab) == "" and due_keys(tab).is_empty()
  expect singer(tab) == "Esme" and tab.count(css(".tricks")) == 0
  forward(tab, 77)
  expect news(tab) == "Dev is left singing!"
}

test "a trick that's missed gives way to a later one, until the hand is moved" {
  tab = open_tab("/")
  tab.click("Favorite Dev")
  forward(tab, 7)
  expect tricks(tab) == [`Reverse on "comes." (verse 1, syllable 14)`]
  forward(tab, 7)
  expect sitting(tab) == "Gia"
  expect tricks(tab) == [`Reverse on "ples," (verse 3, syllable 2)`] and marks(tab) == ""
  tab.click("Move the hand")
  expect tab.count(css(".tricks")) == 0
}

test "a skip beats a reversal that would do as well" {
  tab = open_tab("/")
  tab.click("Favorite Bo")
  forward(tab, 5)
  expect crowned_keys(tab) == ["Reverse", "Skip"]
  expect tricks(tab) == [`Skip on "and" (verse 1, syllable 6)`] and due_keys(tab) == ["Skip"]
}

test "a favorite who is picked late can need two tricks" {
  tab = open_tab("/")
  forward(tab, 12)
  tab.click("Favorite Gia")
  expect crowned_keys(tab).is_empty()
  second = `Reverse on "Ap" (verse 2, syllable 1)`
  expect tricks(tab) == [`Skip on "day" (verse 1, syllable 13)`, second]
  expect marks(tab) == "day Skip"
  tab.click("Skip")
  expect tricks(tab) == [second]
  forward(tab, 1)
  expect marks(tab) == "Ap- Reverse" and due_keys(tab) == ["Reverse"]
  tab.click("Reverse")
  forward(tab, 69)
  expect outs(tab) == "1. Ada 2. Finn 3. Bo 4. Esme 5. Cleo 6. Dev"
}

test "the largest ring is rescued, in the longest rhyme and in a short one" {
  set_time_limit(2m)
  tab = open_tab("/")
  tab.click("Favorite Ada")
  for _ in 0..5 { tab.click("Add a child") }
  use_rhyme(tab, "la ".repeat(120))
  expect tricks(tab) == [`Reverse on "la" (verse 2, syllable 9)`]
  tab.click("Favorite Bo")
  use_rhyme(tab, "one two")
  expect tricks(tab)
    == [`Skip on "one" (verse 1, syllable 1)`, `Reverse on "one" (verse 4, syllable 1)`]
}
