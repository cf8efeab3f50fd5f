import test_tabs { css, open_tab }

with test_tabs

test "the child who gets the last syllable sits out" {
  tab = open_tab("/")
  expect tab.texts(css(".child .name")) == ["Ada", "Bo", "Cleo", "Dev", "Esme", "Finn", "Gia"]
  for _ in 0..13 { tab.click("Forward") }
  expect tab.texts(css(".bubble")) == ["day"] and tab.count(css(".child.out")) == 0
  tab.click("Forward")
  expect tab.texts(css(".bubble")) == ["comes."] and tab.texts(css(".out .name")) == ["Gia"]
  tab.click("Start over")
  expect tab.count(css(".child.out")) == 0 and tab.count(css(".bubble")) == 0
}
