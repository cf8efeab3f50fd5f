// Make this my own, which saves a ring from a link in place of the player's.
import test_tabs { BrowserTab, css, open_tab, wait }
import ./choir { Choir }
import ./helpers {
  SilentChoir, copy_link, forward, news, next_up, own_rhyme, progress, saved_text, shirts, sitting,
  use_classic, use_rhyme,
}
import ./saving_helpers {
  Ring, bos_edits, devs_edits, each_of, edits_of_child, make_edit, open_friends_ring,
  open_small_ring, pips_ring, ring_of,
}

with test_tabs, Choir = SilentChoir {}

fn make_my_own(tab: BrowserTab) {
  tab.click("Make this my own")
  tab.click("Yes, replace it")
}

fn expect_three_taps_of_pips_ring(tab: BrowserTab) {
  expect sitting(tab) == "Quin"
  expect progress(tab) == "Verse 2 of 2 · 1 of 2 sung"
  expect next_up(tab) == "Pip"
}

test "on yes, a ring from a link becomes my own and its count goes on" {
  tab = open_tab(pips_ring)
  forward(tab, 3)
  make_my_own(tab)
  expect_three_taps_of_pips_ring(tab)
  expect tab.address() == "/" and not tab.is_visible("Make this my own")
  expect ring_of(open_tab("/")) == Ring {
    rhyme: "one two",
    names: ["Pip", "Quin", "Rae"],
    notes: ["C♯4", "D♯4", "F♯4"],
    crowned: "Rae",
  }
}

test "on no, nothing changes" {
  tab = open_tab(pips_ring)
  forward(tab, 3)
  address = tab.address()
  tab.click("Make this my own")
  expect tab.has_text(css("dialog"), "Your own ring will be replaced")
  tab.press("f")
  if each(false, true) { tab.click("No") } else { tab.press("escape") }
  expect_three_taps_of_pips_ring(tab)
  expect tab.address() == address and saved_text(tab) is none
  expect open_tab("/").count(css(".child")) == 7
}

test "a tap from before Make this my own can be taken back" {
  tab = open_tab(pips_ring)
  forward(tab, 3)
  make_my_own(tab)
  tab.click("Take back")
  expect next_up(tab) == "Rae" and tab.is_disabled("Take back")
  forward(tab, 1)
  expect_three_taps_of_pips_ring(tab)
}

test "Sing it for me goes on through Make this my own" {
  tab = open_tab(pips_ring)
  tab.click("Sing it for me")
  make_my_own(tab)
  wait(2s)
  expect news(tab) == "Rae is left singing!"
}

test "an edit to a ring from a link is saved only on yes, and so is each one after that" {
  set_time_limit(2m)
  kind = each(0..bos_edits.size)
  tab = open_friends_ring()
  stored = saved_text(tab)
  make_edit(tab, bos_edits[kind])
  expect saved_text(tab) == stored
  edited = ring_of(tab)
  watcher = open_tab("/")
  make_my_own(tab)
  expect ring_of(tab) == edited and ring_of(watcher) == edited
  make_edit(tab, devs_edits[kind])
  expect ring_of(tab) != edited and ring_of(watcher) == ring_of(tab)
}

test "a ring that can't be saved stays in the address" {
  tab = open_tab(pips_ring)
  tab.set_storage_full(true)
  make_my_own(tab)
  expect tab.address().contains("Quin")
  tab.set_storage_full(false)
  make_my_own(tab)
  expect tab.address() == "/" and ring_of(open_tab("/")) == ring_of(tab)
}

test "no edit for a child of the ring that was replaced lands on the new one" {
  counting = open_small_ring()
  forward(counting, 3)
  tab = open_tab(pips_ring)
  before = ring_of(tab)
  make_my_own(tab)
  make_edit(counting, each_of(edits_of_child("Bo", "B5")))
  expect ring_of(tab) == before
}

test "the rhyme and the notes of a ring that I've made my own are kept" {
  use_rhyme(open_tab("/"), "my old one")
  tab = open_tab(pips_ring)
  make_my_own(tab)
  use_classic(tab, "Ip dip")
  tab.click("Lullaby")
  tab.click("My notes")
  expect own_rhyme(tab) == "one two" and shirts(tab) == "C♯4 D♯4 F♯4"
}

test "a link's classic and tuning don't lose my rhyme, or the notes of children who stay" {
  tab = open_small_ring()
  tab.click("B5")
  is_mine = each(false, true)
  tab.visit(if is_mine { copy_link(tab) } else { pips_ring })
  use_classic(tab, "Ip dip")
  tab.click("Lullaby")
  make_my_own(tab)
  expect own_rhyme(tab) == "la" and tab.is_visible("My notes") == is_mine
}
