import random
import test_tabs { BrowserTab, css, open_blank_tab, open_tab, wait }
import ./choir { Choir }
import ./count { Tap }
import ./helpers { SilentChoir, melody, progress, scroll }
import ./slow_model { Model }
import ./words { label }

with test_tabs, Choir = SilentChoir {}

const first_notes: List<Text> = ["C4", "E4", "G4", "A4", "C5", "E5", "D5"]

fn open_phone() -> BrowserTab {
  tab = open_blank_tab()
  tab.add_touch_screen()
  tab.resize(390, 780)
  tab.visit("/")
  tab
}

test "two thumbs that overlap both tap, a long touch taps once, and a swipe doesn't" {
  set_time_limit(2m)
  tab = open_phone()
  keys = tab.bounding_box(css(".keys"))
  tab.finger_down("Forward", 50.0, 40.0)
  tab.finger_down("Skip", 50.0, 40.0, finger: 2)
  wait(20ms)
  tab.finger_up()
  tab.finger_up(finger: 2)
  expect melody() == "C4 G4" and progress(tab) == "Verse 1 of 6 · 2 of 14 sung"
  tab.finger_down("Forward", 50.0, 40.0)
  wait(1s)
  tab.finger_up()
  expect melody() == "C4 G4 A4" and progress(tab) == "Verse 1 of 6 · 3 of 14 sung"
  tab.finger_down("Forward", 50.0, 40.0)
  tab.finger_move("Forward", 50.0, -160.0)
  tab.finger_up()
  expect tab.bounding_box(css(".keys")).y < keys.y
  expect melody() == "C4 G4 A4" and progress(tab) == "Verse 1 of 6 · 3 of 14 sung"
}

test "a finger on a key takes the focus out of a name, so that the letters tap again" {
  tab = open_tab("/")
  tab.type("Name", "Zoe")
  tab.tap("Forward")
  tab.press("s")
  expect melody() == "C4 G4" and tab.value("Name") == "Zoe"
}

// The favorite brings crowns and "now", which come and go under the fingers.
test "each press is one tap of its own key, in any mix of fingers, mouse and keyboard" {
  set_time_limit(3m)
  tab = open_phone()
  tab.click("Favorite Gia")
  scroll(tab, -9000.0)
  wait(1s)
  var rng = random.new(each(0..3)), ring = Model { is_in: List.filled(7, true) }
  var fingers = Map<Int, Tap>(), expected = List<Text>()
  for _ in 0..60 {
    (tap, finger) = (Tap.all[rng.below(3)], 1 + rng.below(3))
    (x, y) = (12.0 + F64(rng.below(80)), 8.0 + F64(rng.below(60)))
    var pressed: Tap? = tap
    if fingers.swap_remove(finger) is some(held) {
      tab.finger_up(finger: finger)
      pressed = held
    } else if rng.below(8) == 0 and not fingers.is_empty() {
      tab.cancel_touch()
      fingers.clear()
      pressed = none
    } else {
      match rng.below(6) {
        0 if fingers.is_empty() => tab.click(label(tap))
        1 => tab.press_in(label(tap), if rng.below(2) == 0 { "enter" } else { "space" })
        2 if fingers.is_empty() => tab.tap(label(tap))
        else => {
          tab.finger_down(label(tap), x, y, finger: finger)
          fingers[finger] = tap
          pressed = none
        }
      }
    }

    if pressed is some(key) and ring.tap(key, 14) is some(seat) { expected.push(first_notes[seat]) }
    expect melody() == expected.join(" ")
  }
}
