import test_tabs { css, open_tab }
import ./helpers { forward, sitting }

// This has the browser's real Web Audio, where a call that it refuses would panic.
test "the browser accepts every sound that the synth makes" with test_tabs {
  set_time_limit(2m)
  tab = open_tab("/")
  forward(tab, 15)
  tab.click("Sound")
  tab.click("Sound")
  expect sitting(tab) == "Gia"
  tab.click("Start over")
  expect tab.count(css(".child.out")) == 0
}

test "the page survives random use" with test_tabs {
  set_time_limit(3m)
  open_tab("/").run_random_steps(80)
}
