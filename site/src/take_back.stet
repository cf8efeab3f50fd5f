// Take back, which undoes the latest tap.
import icons { Icon }
import widgets/shortcuts
import ./autoplay
import ./keyboard { take_back_letter }
import ./play

// Sing it for me pauses, or it would sing that syllable again on its next beat.
pub fn press() {
  if play.take_back() { autoplay.stop() }
}

pub view TakeBackButton() {
  <button
    class="take-back"
    aria-label="Take back"
    aria-keyshortcuts={take_back_letter}
    disabled={not play.game.count.can_take_back()}
    on.click={press()}
  >
    <Icon name={icons.step_back}/>"Take back"
    <span class="wide-only"><shortcuts.KeyCaps keys={take_back_letter}/></span>
  </button>
}
