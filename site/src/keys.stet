// The three keys that tap out the rhyme.
import browser
import icons { Icon }
import widgets/shortcuts
import ./count { Tap }
import ./forecast
import ./keyboard { letter }
import ./notes
import ./play
import ./words { label }

live due = if play.rescue.first() == :forward { none } else { play.rescue.first() }

// A page glides on after a swipe, and a finger that lands then is only stopping it.
task watch_scrolling {
  // Waiting for the first swipe spares most tests from needing Chromium.
  await Window.wait_for(["pointercancel"])
  loop {
    await Window.wait_for(["scroll"])
    let_page_settle()
  }
}

action let_page_settle() {
  restart if running

  await sleep(100ms)
}

pub view Keys() {
  <div class="keys" role="group" aria-label="Counting keys">
    <Key tap={:reverse}><Icon name={icons.undo_2}/></Key>
    <Key tap={:forward}><Icon name={icons.pointer}/></Key>
    <Key tap={:skip}><Icon name={icons.redo_dot}/></Key>
    // A screen reader says this wherever the focus is.
    <span class="sr-only" aria-live="polite">
      if @due is some(tap) { "{label(tap)} now" }
    </span>
  </div>
}

// Each key has the name and the color of the child that it would land on.
view Key(tap: Tap, children: view()) {
  live landing = play.game.count.landing_of(tap)
  live hue = @landing.map(seat => notes.hue(play.game.note_of(seat))) else 0
  live spares_favorite =
    play.game.favorite is some(favorite) and forecast.spares(play.game.count, tap, favorite)
  live is_due = @due == tap

  // A browser sends no click for touches that overlap, or on a phone for a long one. So a finger
  // taps as it lifts, and its click is called off. One that scrolls the page gets no pointerup.
  var is_touched = false

  fn lift_finger() {
    play.tap(tap)

    // The click would have taken the focus out of a name's field.
    if document.active_element?.as<HTMLElement>() is some(focused) { focused.blur() }
  }

  <button
    class="key plain {tap.name}"
    style.--hue={@hue}
    aria-label={label(tap)}
    aria-keyshortcuts={letter(tap)}
    aria-describedby={if @is_due { "now landing-{tap.name}" } else { "landing-{tap.name}" }}
    disabled={@landing is none}
    on.click={play.tap(tap)}
    on.pointerdown={@is_touched = event.touch and not let_page_settle.running}
    on.pointerup={if event.touch and @is_touched { lift_finger() }}
    on.touchend={if @is_touched { event.prevent_default() }}
    on.contextmenu={if @is_touched { event.prevent_default() }}
  >
    <strong>children() {label(tap)}</strong>
    <span class="landing" id="landing-{tap.name}">
      if @landing is some(seat) { "to {play.game.name_of(seat)}" }
      if @spares_favorite {
        <span class="sr-only">", which keeps your favorite on course"</span>
      }
    </span>
    if @spares_favorite {
      <span class="crown"><Icon name={icons.crown}/></span>
    }
    if @is_due { <span class="now" id="now">"now"</span> }
    <span class="cap"><shortcuts.KeyCaps keys={letter(tap)}/></span>
  </button>
}
