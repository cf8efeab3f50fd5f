import random
import test_tabs { css, open_tab }
import ./choir { Choir }
import ./game { Setup }
import ./helpers { SilentChoir, copy_link, link_to, lyrics, saved_text, stock_ring, use_rhyme }
import ./saving_helpers { bos_edits, devs_edits, make_edit, open_friends_ring, pips_ring, ring_of }

with test_tabs, Choir = SilentChoir {}

// Opening a link.

test "a friend's link plays their ring, and leaves mine alone" {
  theirs = open_tab("/", browser: "friend")
  use_rhyme(theirs, "fish & chips #1")
  link = copy_link(theirs)

  mine = open_tab("/")
  use_rhyme(mine, "my own")
  mine.visit(link)
  expect lyrics(mine) == "fish & chips #1"
  mine.type("Name", "Pip")
  mine.reload()
  expect mine.is_visible("Pip, C4")
  mine.click("Back to my own ring")
  expect lyrics(mine) == "my own" and mine.is_visible("Ada, C4")
  mine.reload()
  expect lyrics(mine) == "my own"
}

test "a link's favorite is dropped if they aren't in its ring" {
  child = `{"name":"A","note":60,"look":0}`
  favorite = each(1, 2)
  tab = open_tab(
    "/?ring=\{\"rhyme\":\"la\",\"children\":[{child},{child}],\"favorite\":{favorite}}"
  )
  expect tab.count(css(".child")) == 2
  expect tab.count(css(".child .crown")) == if favorite == 1 { 1 } else { 0 }
}

test "a damaged link says so" {
  tab = open_tab("/?ring=%7Boops")
  expect tab.is_visible("That link is damaged, so here's your own ring.")
  expect tab.count(css(".child")) == 7
}

test "a link that breaks a limit gives way to my own ring" {
  tab = open_tab("/")
  use_rhyme(tab, "my own rhyme")
  largest = stock_ring(12, "la")
  for link in [
    link_to(Setup { ..largest, children: largest.children + largest.children[..1] }),
    link_to(stock_ring(1, "la")),
    link_to(stock_ring(2, "la ".repeat(121))),
    // C6 is 84.
    pips_ring.replace(`"note":61`, `"note":85`),
  ] {
    tab.visit(link)
    expect tab.is_visible("That link is damaged, so here's your own ring.")
    expect tab.count(css(".child")) == 7 and lyrics(tab) == "my own rhyme"
    expect tab.address() == "/" and not tab.is_visible("Make this my own")
  }
}

// Going between a link's ring and the player's own.

test "another tab's changes leave a friend's ring alone" {
  child = `{"name":"A","note":60,"look":0}`
  shared = open_tab("/?ring=\{\"rhyme\":\"la\",\"children\":[{child},{child}]}")
  use_rhyme(open_tab("/"), "my own")
  expect lyrics(shared) == "la"
  shared.click("Back to my own ring")
  expect lyrics(shared) == "my own"
}

test "Back returns to a rhyme that was typed on a friend's ring" {
  tab = open_friends_ring()
  use_rhyme(tab, "my long work")
  tab.click("Back to my own ring")
  tab.back()
  expect lyrics(tab) == "my long work"
}

test "Back and Forward go between a friend's ring and my own, and each keeps its edits" {
  set_time_limit(2m)
  kind = each(0..bos_edits.size)
  tab = open_friends_ring()
  make_edit(tab, bos_edits[kind])
  theirs = ring_of(tab)
  tab.click("Back to my own ring")
  make_edit(tab, devs_edits[kind])
  mine = ring_of(tab)
  tab.back()
  expect ring_of(tab) == theirs and tab.is_visible("Back to my own ring")
  make_edit(tab, :name("Cleo", "Cleo 2"))
  tab.forward()
  expect ring_of(tab) == mine and not tab.is_visible("Back to my own ring")
  expect ring_of(open_tab("/")) == mine
}

test "a name that's half typed isn't finished in the other ring" {
  tab = open_friends_ring()
  tab.click("Back to my own ring")
  tab.back()
  tab.type("Name", "Zo")
  tab.forward()
  tab.press("e")
  expect tab.value("Name") == "Ada"
}

test "no words pass between a link and what I've saved, whenever I go from one to the other" {
  set_time_limit(3m)
  tab = open_friends_ring()
  tab.set_allowed(:dialogs, true)
  tab.click("Back to my own ring")
  use_rhyme(tab, "mine")
  var rng = random.new(each(0..6)), is_mine = true
  for _ in 0..40 {
    mark = if is_mine { "mine" } else { "theirs" }

    // The rhyme's dialog is used a click at a time, so that the ring can change while it's open.
    if rng.below(3) == 0 {
      if is_mine { tab.back() } else { tab.forward() }
      is_mine = not is_mine
    } else if tab.count(css("dialog")) > 0 {
      match rng.below(4) {
        0 => tab.type("Your rhyme", "{mark} {rng.below(9)}")
        1 if tab.is_visible("My own") and rng.below(2) == 0 => tab.click("My own")
        1 => tab.click("Ip dip")
        else => tab.click("Use this rhyme")
      }
    } else if rng.below(4) == 0 {
      tab.type("Name", "{mark} {rng.below(9)}")
    } else {
      tab.click("Change rhyme")
    }

    stored = saved_text(tab) else panic("my rhyme was saved")
    expect stored.contains("mine") and not stored.contains("theirs")
    expect tab.address().contains("ring=") != is_mine and not tab.address().contains("mine")
  }
}
