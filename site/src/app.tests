import test_tabs { css, open_tab }
import ./helpers { SilentChoir, forward }

with test_tabs, Choir = SilentChoir {}

test "the child who gets the last syllable sits out" {
  tab = open_tab("/")
  expect tab.texts(css(".child .name")) == ["Ada", "Bo", "Cleo", "Dev", "Esme", "Finn", "Gia"]
  for _ in 0..13 { tab.click("Forward") }
  expect tab.texts(css(".bubble")) == ["day"] and tab.count(css(".child.out")) == 0
  tab.click("Forward")
  expect tab.texts(css(".bubble")) == ["comes."] and tab.texts(css(".out .name")) == ["Gia"]
  expect tab.texts(css(".news")) == ["Gia is out, and holds D5."]
  tab.click("Start over")
  expect tab.count(css(".child.out")) == 0 and tab.count(css(".bubble")) == 0
}

test "each key lands on the child that it names" {
  tab = open_tab("/")
  tab.click("Forward")
  expect tab.texts(css(".landing")) == ["to Gia", "to Bo", "to Cleo"]
  tab.click("Skip")
  expect tab.texts(css(".child:has(.singing) .name")) == ["Cleo"]
  expect tab.texts(css(".landing")) == ["to Bo", "to Dev", "to Esme"]
  tab.click("Reverse")
  expect tab.texts(css(".child:has(.singing) .name")) == ["Bo"]
  expect tab.texts(css(".landing")) == ["to Cleo", "to Ada", "to Gia"]
  expect tab.texts(css(".next .name")) == ["Ada"] and tab.texts(css(".bubble")) == ["peach"]
}

test "the keyboard taps once for each press, however long it's held" {
  tab = open_tab("/")
  tab.key_down("f")
  tab.key_repeat("f")
  tab.key_up("f")
  expect tab.texts(css(".bubble")) == ["Ap"]
  tab.press("s")
  tab.press("r")
  expect tab.texts(css(".bubble")) == ["peach"]
  expect tab.texts(css(".child:has(.singing) .name")) == ["Bo"]
}

test "the count stops when one child is left" {
  tab = open_tab("/")
  forward(tab, 90)
  expect tab.texts(css(".news")) == ["Ada is left singing!"]
  expect tab.count(css(".child.out")) == 6 and tab.is_disabled("Forward")
}
