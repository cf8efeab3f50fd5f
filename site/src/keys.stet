// The three keys that tap out the rhyme, and the one that takes a tap back.
import browser
import icons { Icon }
import unicode
import widgets/shortcuts
import ./autoplay
import ./count { Tap }
import ./forecast
import ./notes
import ./play
import ./words { label }

table letter(tap: Tap) -> shortcuts.Keys {
  :forward => "f"
  :skip    => "s"
  :reverse => "r"
}

const take_back_letter: shortcuts.Keys = "b"

type Press = tap(Tap) | take_back

live commands = Tap.all.map(tap => shortcuts.Command {
  id: Press.tap(tap),
  label: label(tap),
  keys: letter(tap),
}) + [shortcuts.Command { id: Press.take_back, label: "Take back", keys: take_back_letter }]

live due = if play.rescue.first() == :forward { none } else { play.rescue.first() }

var listener = shortcuts.Listener()

// A page glides on after a swipe, and a finger that lands then is only stopping it.
task watch_scrolling {
  // Waiting for the first swipe spares most tests from needing Chromium.
  await Window.wait_for(["pointercancel"])
  loop {
    await Window.wait_for(["scroll"])
    let_page_settle()
  }
}

action let_page_settle() {
  restart if running

  await sleep(100ms)
}

// A key that's held down repeats, but it has only been pressed once.
pub fn hear(event: KeyEvent) {
  claim play.tap.calls.size + play.take_back.calls.size <= if event.repeat { 0 } else { 1 }

  if event.repeat { return }
  pressed = @listener.press(in_latin(event), @commands) else return
  match pressed {
    :tap(tap) => play.tap(tap)
    :take_back => autoplay.take_back()
  }
}

// A letter that isn't Latin stands for the one that a US keyboard has in its place.
fn in_latin(event: KeyEvent) -> KeyEvent {
  us_letter = event.code.strip_prefix("Key") else return event
  (letters, _) = unicode.split_prefix_where(event.key, is_non_latin_letter)
  if letters.is_empty() { event } else { KeyEvent { ..event, key: us_letter.lower_ascii() } }
}

// Unicode calls the vowels of scripts such as Hindi's marks, and not letters.
fn is_non_latin_letter(c: Char) -> Bool {
  (unicode.is_letter(c) or unicode.category(c) is :nonspacing_mark | :spacing_mark)
    and unicode.script(c) is not :latin | :inherited
}

pub view Keys() {
  <div class="keys" role="group" aria-label="Counting keys">
    <Key tap={:reverse}><Icon name={icons.undo_2}/></Key>
    <Key tap={:forward}><Icon name={icons.pointer}/></Key>
    <Key tap={:skip}><Icon name={icons.redo_dot}/></Key>
    // A screen reader says this wherever the focus is.
    <span class="sr-only" aria-live="polite">
      if @due is some(tap) { "{label(tap)} now" }
    </span>
  </div>
}

pub view TakeBackButton() {
  <button
    class="take-back"
    aria-label="Take back"
    aria-keyshortcuts={take_back_letter}
    disabled={not play.game.count.can_take_back()}
    on.click={autoplay.take_back()}
  >
    <Icon name={icons.step_back}/>"Take back"
    <span class="wide-only"><shortcuts.KeyCaps keys={take_back_letter}/></span>
  </button>
}

// Each key has the name and the color of the child that it would land on.
view Key(tap: Tap, children: view()) {
  live landing = play.game.count.landing_of(tap)
  live hue = @landing.map(seat => notes.hue(play.game.note_of(seat))) else 0
  live spares_favorite =
    play.game.favorite is some(favorite) and forecast.spares(play.game.count, tap, favorite)
  live is_due = @due == tap

  // A browser sends no click for touches that overlap, or on a phone for a long one. So a finger
  // taps as it lifts, and its click is called off. One that scrolls the page gets no pointerup.
  var is_touched = false

  fn lift_finger() {
    play.tap(tap)

    // The click would have taken the focus out of a name's field.
    if document.active_element?.as<HTMLElement>() is some(focused) { focused.blur() }
  }

  <button
    class="key plain {tap.name}"
    style.--hue={@hue}
    aria-label={label(tap)}
    aria-keyshortcuts={letter(tap)}
    aria-describedby={if @is_due { "now landing-{tap.name}" } else { "landing-{tap.name}" }}
    disabled={@landing is none}
    on.click={play.tap(tap)}
    on.pointerdown={@is_touched = event.touch and not let_page_settle.running}
    on.pointerup={if event.touch and @is_touched { lift_finger() }}
    on.touchend={if @is_touched { event.prevent_default() }}
    on.contextmenu={if @is_touched { event.prevent_default() }}
  >
    <strong>children() {label(tap)}</strong>
    <span class="landing" id="landing-{tap.name}">
      if @landing is some(seat) { "to {play.game.name_of(seat)}" }
      if @spares_favorite {
        <span class="sr-only">", which keeps your favorite on course"</span>
      }
    </span>
    if @spares_favorite {
      <span class="crown"><Icon name={icons.crown}/></span>
    }
    if @is_due { <span class="now" id="now">"now"</span> }
    <span class="cap"><shortcuts.KeyCaps keys={letter(tap)}/></span>
  </button>
}
