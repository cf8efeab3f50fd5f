// A button for quick playing, on which each press counts once, even by fingers that overlap.
import browser

// The page has come to rest once it hasn't scrolled for this long.
const time_to_rest = 100ms

// A page glides on after a swipe, and a finger that lands then is only stopping it.
var is_page_gliding = false

task watch_scrolling {
  // Waiting for the first swipe spares most tests from needing Chromium.
  await Window.wait_for(["pointercancel"])
  loop {
    await Window.wait_for(["scroll"])
    notice_gliding()
  }
}

action notice_gliding() {
  restart if running

  @is_page_gliding = true
  await sleep(time_to_rest)
  @is_page_gliding = false
}

// A browser sends no click for touches that overlap, or on a phone for a long one. So a finger
// presses as it lifts, and the click or the menu that would follow is called off. One that scrolls
// the page gets no pointerup. The mouse and the keyboard press by a click.
pub view FingerButton(children: view(), on.press, ...button) {
  var is_touched = false

  fn lift_finger() {
    on.press()

    // The click would have taken the focus out of a name's field.
    if document.active_element?.as<HTMLElement>() is some(focused) { focused.blur() }
  }

  <button
    ...
    on.click={on.press()}
    on.pointerdown={@is_touched = event.touch and not @is_page_gliding}
    on.pointerup={if event.touch and @is_touched { lift_finger() }}
    on.touchend={if @is_touched { event.prevent_default() }}
    on.contextmenu={if @is_touched { event.prevent_default() }}
  >
    children()
  </button>
}
