import test_tabs { BrowserTab, open_tab }

with test_tabs

fn open_editor() -> BrowserTab {
  tab = open_tab("/")
  tab.click("Change rhyme")
  tab
}

test "what has been typed can be had back after a look at the classics" {
  tab = open_editor()
  tab.type("Your rhyme", "my long work")
  tab.click("Ip dip")
  tab.click("One potato")
  tab.click("My own")
  expect tab.value("Your rhyme") == "my long work"
}

test "the browser asks before a reload loses what has been typed" {
  tab = open_editor()
  tab.type("Your rhyme", "my long work")
  tab.reload()
  expect tab.browser_messages() == ["Leave site?"]
}

type Step = type_more | pick_classic | pick_own

test "the last thing typed is in the field or a click away, and is guarded until it's used" {
  set_time_limit(2m)
  tab = open_editor()
  var typed: Text? = none
  for i in 0..3 {
    match Step.all[each(0..Step.all.size)] {
      :type_more => {
        typed = "work {i}"
        tab.type("Your rhyme", "work {i}")
      }
      :pick_classic => tab.click(classics[i + 1].title)
      :pick_own => if typed is some(text) {
        if tab.value("Your rhyme") != text { tab.click("My own") }
        expect tab.value("Your rhyme") == text
      }
    }
  }

  is_used = each(false, true)
  if is_used { tab.click("Use this rhyme") }
  tab.reload()
  expect tab.browser_messages().size == if typed is none or is_used { 0 } else { 1 }
}
