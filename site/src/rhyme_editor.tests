import test_tabs { BrowserTab, css, open_tab }
import ./choir { Choir }
import ./helpers {
  SilentChoir, copy_link, forward, link_to, lyrics, open_saved, own_rhyme, progress, stock_ring,
  use_classic, use_rhyme,
}

with test_tabs

fn open_editor() -> BrowserTab {
  tab = open_tab("/")
  tab.click("Change rhyme")
  tab
}

test "typing taps no keys, and a rhyme that's abandoned leaves the count alone"
    with Choir = SilentChoir {} {
  tab = open_tab("/")
  forward(tab, 2)
  tab.click("Change rhyme")
  expect tab.is_visible("A new rhyme starts the count over.")
  tab.type("Your rhyme", "fer-ris fair")
  expect tab.texts(css(".piece")) == ["fer", "ris", "fair"] and tab.is_visible("3 syllables")
  tab.type("Your rhyme", " - ")
  expect tab.is_visible("Type at least one syllable.") and tab.is_disabled("Use this rhyme")
  tab.click("Cancel")
  expect progress(tab) == "Verse 1 of 6 · 2 of 14 sung"
  tab.click("Change rhyme")
  expect tab.value("Your rhyme").starts_with("Ap-ples")
  tab.click("Use this rhyme")
  expect progress(tab) == "Verse 1 of 6 · 2 of 14 sung"
}

test "a classic rhyme starts the count over" with Choir = SilentChoir {} {
  tab = open_tab("/")
  forward(tab, 15)
  tab.click("Change rhyme")
  tab.click("Ip dip")
  tab.click("Use this rhyme")
  expect progress(tab) == "Verse 1 of 6 · 0 of 8 sung"
  expect tab.count(css(".child.out")) == 0
}

test "a rhyme has at most 120 syllables and 2,000 bytes" {
  tab = open_editor()
  for (source, said, is_allowed) in [
    ("la ".repeat(121), "That's 121 syllables, and the most is 120.", false),
    ("la ".repeat(120), "120 syllables", true),
    ("a".repeat(2001), "That's too much text for a counting rhyme.", false),
    ("a".repeat(2000), "1 syllable", true),
  ] {
    tab.type("Your rhyme", "")
    tab.paste("Your rhyme", source)
    expect tab.texts(css(".tally")) == [said] and tab.is_enabled("Use this rhyme") == is_allowed
  }
}

test "what has been typed can be had back after a look at the classics" {
  tab = open_editor()
  tab.type("Your rhyme", "my long work")
  tab.click("Ip dip")
  tab.click("One potato")
  tab.click("My own")
  expect tab.value("Your rhyme") == "my long work"
}

test "the browser asks before a reload loses what has been typed" {
  tab = open_editor()
  tab.type("Your rhyme", "my long work")
  tab.reload()
  expect tab.browser_messages() == ["Leave site?"]
}

type Step = type_more | pick_classic | pick_own

test "the last thing typed is in the field or a click away, and is guarded until it's used" {
  set_time_limit(2m)
  tab = open_editor()
  var typed: Text? = none
  for i in 0..3 {
    match Step.all[each(0..Step.all.size)] {
      :type_more => {
        typed = "work {i}"
        tab.type("Your rhyme", "work {i}")
      }
      :pick_classic => tab.click(classics[i + 1].title)
      :pick_own => if typed is some(text) {
        if tab.value("Your rhyme") != text { tab.click("My own") }
        expect tab.value("Your rhyme") == text
      }
    }
  }

  is_used = each(false, true)
  if is_used { tab.click("Use this rhyme") }
  tab.reload()
  expect tab.browser_messages().size == if typed is none or is_used { 0 } else { 1 }
}

const fox = "Red fox, grey fox, out you go"

test "my last rhyme outlasts the classics and a reload" {
  tab = open_tab("/")
  expect own_rhyme(tab) is none
  use_rhyme(tab, "an ear-li-er one")
  use_rhyme(tab, fox)
  use_classic(tab, "Ip dip")
  use_classic(tab, "Tinker, tailor")
  tab.reload()
  tab.click("Change rhyme")
  tab.click("My own")
  expect tab.value("Your rhyme") == fox and tab.is_visible("7 syllables")

  // It's saved, so there's no need to ask before leaving.
  tab.reload()
  expect tab.browser_messages().is_empty()
}

test "My own gives what has been typed first, and then the rhyme that was kept" {
  tab = open_tab("/")
  use_rhyme(tab, fox)
  if each(false, true) { use_classic(tab, "Ip dip") }
  tab.click("Change rhyme")
  tab.type("Your rhyme", "my draft")
  for _ in 0..2 {
    tab.click("One potato")
    tab.click("My own")
    expect tab.value("Your rhyme") == "my draft"
    tab.click("My own")
    expect tab.value("Your rhyme") == fox
  }

  tab.click("My own")
  if each(false, true) { tab.click("Cancel") } else { tab.press("escape") }
  expect own_rhyme(tab) == fox and tab.browser_messages().is_empty()
}

test "an emptied field doesn't come before the rhyme that was kept" {
  tab = open_tab("/")
  use_rhyme(tab, fox)
  tab.click("Change rhyme")
  tab.type("Your rhyme", "")
  tab.click("Ip dip")
  tab.click("My own")
  expect tab.value("Your rhyme") == fox
}

test "the rhyme of a ring that was saved before is my own, unless it's a classic" {
  source = each(fox, classics[3].source[..])
  tab = open_saved(stock_ring(7, source))
  use_classic(tab, "Ip dip")
  tab.reload()
  expect own_rhyme(tab) == if source == fox { some(fox) } else { none }
}

test "the kept rhyme isn't in a link, and isn't offered or changed there" {
  tab = open_tab("/")
  use_rhyme(tab, fox)
  use_classic(tab, "Ip dip")
  link = copy_link(tab)
  expect link.contains("dip") and not link.contains("fox")
  tab.visit(link)
  expect own_rhyme(tab) is none
  use_rhyme(tab, "one two")
  expect not tab.address().contains("fox")
  tab.click("Back to my own ring")
  expect own_rhyme(tab) == fox
}

test "the kept rhyme is the last that was used in any tab" with Choir = SilentChoir {} {
  counting = open_tab("/")
  use_rhyme(counting, "one two")
  forward(counting, 1)
  use_rhyme(open_tab("/"), fox)
  is_used_again = each(false, true)
  if is_used_again { use_rhyme(counting, "one two") }
  use_classic(counting, "Ip dip")
  expect own_rhyme(counting) == if is_used_again { "one two" } else { fox }
}

test "the dialog closes when the page goes from one ring to another" {
  tab = open_tab("/")
  use_rhyme(tab, "my pre-cious rhyme")
  tab.visit(link_to(stock_ring(7, "a friend's rhyme")))
  tab.click("Back to my own ring")
  tab.back()
  tab.click("Change rhyme")
  expect tab.count(css("dialog")) == 1
  tab.forward()
  expect tab.count(css("dialog")) == 0 and lyrics(tab) == "my pre- cious rhyme"
  tab.click("Change rhyme")
  expect tab.value("Your rhyme") == "my pre-cious rhyme"
  tab.back()
  expect tab.count(css("dialog")) == 0 and lyrics(tab) == "a friend's rhyme"
  tab.visit("/")
  expect lyrics(tab) == "my pre- cious rhyme" and own_rhyme(tab) == "my pre-cious rhyme"
}

test "what has been typed goes with its ring, unless I choose to stay" {
  tab = open_tab(link_to(stock_ring(7, "theirs")))
  tab.click("Back to my own ring")
  tab.click("Change rhyme")
  tab.type("Your rhyme", "set a-side")
  tab.click("Ip dip")
  tab.back()
  expect tab.address() == "/" and tab.is_visible("My own")
  tab.set_allowed(:dialogs, true)
  tab.back()
  expect tab.count(css("dialog")) == 0 and lyrics(tab) == "theirs" and own_rhyme(tab) is none
}

test "another tab's change to my own ring leaves the dialog open" {
  tab = open_editor()
  tab.type("Your rhyme", "my long work")
  use_rhyme(open_tab("/"), fox)
  expect tab.value("Your rhyme") == "my long work"
}
