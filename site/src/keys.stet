// The three keys that tap out the rhyme.
import icons { Icon }
import widgets/shortcuts
import ./count { Tap }
import ./fingers { FingerButton }
import ./forecast
import ./keyboard { letter }
import ./notes
import ./play
import ./words { label }

live due = if play.rescue.first() == :forward { none } else { play.rescue.first() }

pub view Keys() {
  <div class="keys" role="group" aria-label="Counting keys">
    <Key tap={:reverse}><Icon name={icons.undo_2}/></Key>
    <Key tap={:forward}><Icon name={icons.pointer}/></Key>
    <Key tap={:skip}><Icon name={icons.redo_dot}/></Key>
    // A screen reader says this wherever the focus is.
    <span class="sr-only" aria-live="polite">
      if @due is some(tap) { "{label(tap)} now" }
    </span>
  </div>
}

// Each key has the name and the color of the child that it would land on.
view Key(tap: Tap, children: view()) {
  live landing = play.game.count.landing_of(tap)
  live hue = @landing.map(seat => notes.hue(play.game.note_of(seat))) else 0
  live spares_favorite =
    play.game.favorite is some(favorite) and forecast.spares(play.game.count, tap, favorite)
  live is_due = @due == tap

  <FingerButton
    class="key plain {tap.name}"
    style.--hue={@hue}
    aria-label={label(tap)}
    aria-keyshortcuts={letter(tap)}
    aria-describedby={if @is_due { "now landing-{tap.name}" } else { "landing-{tap.name}" }}
    disabled={@landing is none}
    on.press={play.tap(tap)}
  >
    <strong>children() {label(tap)}</strong>
    <span class="landing" id="landing-{tap.name}">
      if @landing is some(seat) { "to {play.game.name_of(seat)}" }
      if @spares_favorite {
        <span class="sr-only">", which keeps your favorite on course"</span>
      }
    </span>
    if @spares_favorite {
      <span class="crown"><Icon name={icons.crown}/></span>
    }
    if @is_due { <span class="now" id="now">"now"</span> }
    <span class="cap"><shortcuts.KeyCaps keys={letter(tap)}/></span>
  </FingerButton>
}
