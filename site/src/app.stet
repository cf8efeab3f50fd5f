import icons { Icon }
import router
import widgets/dialog
import widgets/toasts
import ./autoplay { Transport }
import ./choir { Choir }
import ./count { Count }
import ./cue { Cue }
import ./edits
import ./favorite { Favorite }
import ./game { Game }
import ./keyboard
import ./keys { Keys }
import ./links { Sharing }
import ./lyrics { Lyrics }
import ./own_ring { OwnRing }
import ./play
import ./rhyme_editor
import ./ring_editor { RingEditor }
import ./saving
import ./song { Song }
import ./sound
import ./stage { Stage }
import ./steady
import ./synth { Synth }
import ./take_back
import ./words

with Choir = Synth {}

// A new count brings everybody back in, so these claims list every way to start one. They cover
// all of the page's handlers and tasks, including any that's added later. An exception lets off
// all of a view, so each button that's listed is a view of its own.
claim never uses Count.new except [
  Game.start_over,
  Game.set_rhyme,
  Game.add_child,
  Game.remove_child,
  Game.first,
  Game.from,
]

// Start over does, and so does Sing it for me once the count is over.
claim never uses Game.start_over except [play.start_over]
claim never uses play.start_over except [autoplay.start_over, autoplay.start]
claim never uses autoplay.start_over except [autoplay.StartOverButton]
claim never uses autoplay.start except [autoplay.PlayButton]

// So does a new rhyme, or a child who joins or leaves between counts.
claim never uses Game.set_rhyme except [play.set_rhyme]
claim never uses play.set_rhyme except [edits.use_rhyme]
claim never uses edits.use_rhyme except [rhyme_editor.RhymeEditor]
claim never uses Game.add_child except [play.add_child]
claim never uses play.add_child except [edits.add_child]
claim never uses edits.add_child except [ring_editor.AddButton]
claim never uses Game.remove_child except [play.remove_child]
claim never uses play.remove_child except [edits.remove_child]
claim never uses edits.remove_child except [ring_editor.RemoveButton]

// A whole game is made only from what's saved or linked, and replaces this one only in two ways.
claim never uses Game.first except [saving.saved, saving.game_of]
claim never uses Game.from except [saving.game_of, links.linked_game]
claim never uses play.load except [saving.follow_other_tabs, links.follow_address]
claim never uses router.push except [Sharing]

// Only the keys and autoplay use up syllables, and only two buttons move the hand without one.
claim never uses Game.tap except [play.tap]
claim never uses play.tap except [keyboard.hear, keys.Key, autoplay.start, autoplay.keep_time]
claim never uses Game.start_from except [play.start_from]
claim never uses play.start_from except [favorite.MoveHandButton, ring_editor.CountFromButton]

// Only Take back and its key give a syllable back.
claim never uses Count.take_back except [Game.take_back]
claim never uses Game.take_back except [play.take_back]
claim never uses play.take_back except [take_back.press]
claim never uses take_back.press except [keyboard.hear, take_back.TakeBackButton]

// Each of these three claims that its singer is still in, so nobody who is out joins the melody.
claim never uses sound.sing except [play.tap, play.set_note, sound.sing_solo]
claim never uses Choir.sing except [sound.sing]

// The player's own ring is written in two places. A ring from a link never reaches the first, and
// reaches the second only once she has said yes.
claim never uses Storage.set except [saving.write, saving.adopt]
claim before saving.adopt() { dialog.confirm returned true }

claim never uses saving.write except [
  edits.use_rhyme,
  edits.rename,
  edits.pick_note,
  edits.retune,
  edits.restore_notes,
  edits.set_favorite,
  edits.add_child,
  edits.remove_child,
]

// As with the rhyme and who is in the ring, these are edited only where they're also saved.
claim never uses Game.rename except [edits.rename]
claim never uses Game.set_note except [edits.pick_note]
claim never uses Game.retune except [edits.retune]
claim never uses Game.restore_notes except [edits.restore_notes]
claim never uses Game.set_favorite except [edits.set_favorite, Game.from]

// Apart from Make this my own, only the rhyme's dialog and the piano replace what's kept.
claim never uses OwnRing.use_rhyme except [rhyme_editor.RhymeEditor]
claim never uses OwnRing.pick_note except [edits.pick_note]
claim never uses edits.pick_note except [ring_editor.ChildEditor]

view Page() {
  <main
    style.min-height="calc(100dvh + {steady.room_to_scroll}px)"
    on.keydown={keyboard.hear(event)}
  >
    <header class="masthead">
      <h1>"Counting Rhyme Keys"</h1>
      <p class="muted">"A song that changes each time someone is counted out"</p>
      <div class="tools">
        <Sharing/>
        <button
          class="ghost"
          aria-label="Sound"
          aria-pressed={sound.is_on}
          on.click={sound.toggle()}
        >
          <Icon name={if sound.is_on { icons.volume_2 } else { icons.volume_x }}/>
          <span class="wide-only">"Sound"</span>
        </button>
      </div>
    </header>
    <div class="board">
      <div class="playground">
        <div class="scene">
          <Stage/>
          <p class="news" role="status">{words.news(play.game)}</p>
        </div>
        <Cue/>
        <Keys/>
        <Transport/>
        <p class="legend muted">
          "Each key sings one syllable. Skip hops over a child, and Reverse turns the count round."
          " Take back undoes a tap, unless it counted a child out."
          if play.game.favorite is not none { " A key with a crown keeps your favorite on course." }
        </p>
      </div>
      <div class="panels">
        <Lyrics/>
        <Favorite/>
        <RingEditor/>
      </div>
    </div>
    <Song/>
    <dialog.ConfirmDialog/>
    <toasts.ToastList/>
  </main>
}
