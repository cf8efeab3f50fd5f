import test_tabs { BrowserTab, open_tab }

with test_tabs

fn open_editor() -> BrowserTab {
  tab = open_tab("/")
  tab.click("Change rhyme")
  tab
}

test "what has been typed can be had back after a look at the classics" {
  tab = open_editor()
  tab.type("Your rhyme", "my long work")
  tab.click("Ip dip")
  tab.click("One potato")
  tab.click("My own")
  expect tab.value("Your rhyme") == "my long work"
}

test "the browser asks before a reload loses what has been typed" {
  tab = open_editor()
  tab.type("Your rhyme", "my long work")
  tab.reload()
  expect tab.browser_messages() == ["Leave site?"]
}
