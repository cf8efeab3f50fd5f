// Keeps the ring's editor under the pointer while its buttons resize the rest of the page.
// Scrolling does most of that, and blank room makes up for where the page is too short to scroll.
import browser
import page
import ./play

// These are in pixels. The page is at least `room_to_scroll` taller than the window.
pub var room_above = 0.0
pub var room_to_scroll = 0.0

fn editor_top() -> F64 {
  page.rect("#ring-editor")?.y else panic("the editor is always drawn")
}

// Call this in the handler that makes the change, before the page is redrawn.
pub action hold_editor() {
  skip if running

  top = editor_top()
  @room_above = 0.0
  await next_draw()

  // Scrolling to here would put the editor back where it was in the window.
  exact_scroll = window.scroll_y + editor_top() - top

  // A window scrolls by whole pixels, and not past the page's top, so it may have to go further.
  @room_to_scroll = max(0.0, exact_scroll.ceil())

  // That would leave the editor too high, so a gap pushes it down by the difference.
  @room_above = @room_to_scroll - exact_scroll
  await next_draw()
  window.scroll_to(window.scroll_x, @room_to_scroll)
}

// A tap resizes the cards above the editor anyway.
task give_back_room_above {
  restart on play.taps_sung

  @room_above = 0.0
}

// The window has left this room behind, so nothing moves when it goes.
task give_back_room_to_scroll {
  run while @room_to_scroll > 0.0

  loop {
    await Window.wait_for(["scroll"])
    @room_to_scroll = min(@room_to_scroll, window.scroll_y.ceil())
  }
}
