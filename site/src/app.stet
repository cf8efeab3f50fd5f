import icons { Icon }
import widgets/toasts
import ./autoplay { Transport }
import ./choir { Choir }
import ./favorite { Favorite }
import ./keys { Keys }
import ./lyrics { Lyrics }
import ./play
import ./ring_editor { RingEditor }
import ./saving { Sharing }
import ./song { Song }
import ./sound
import ./stage { Stage }
import ./synth { Synth }
import ./words

with Choir = Synth {}

view Page() {
  <main on.keydown={keys.hear(event)}>
    <header class="masthead">
      <h1>"Counting Rhyme Keys"</h1>
      <p class="muted">"A song that changes each time someone is counted out"</p>
      <div class="tools">
        <Sharing/>
        <button
          class="ghost"
          aria-label="Sound"
          aria-pressed={sound.is_on}
          on.click={sound.toggle()}
        >
          <Icon name={if sound.is_on { icons.volume_2 } else { icons.volume_x }}/>
          <span class="wide-only">"Sound"</span>
        </button>
      </div>
    </header>
    <div class="playground">
      <div class="scene">
        <Stage/>
        <p class="news" role="status">{words.news(play.game)}</p>
      </div>
      <Keys/>
      <Transport/>
      <p class="legend muted">
        "Each key sings one syllable. Skip hops over a child, and Reverse turns the count round."
      </p>
    </div>
    <div class="panels">
      <Lyrics/>
      <Favorite/>
      <RingEditor/>
    </div>
    <Song/>
    <toasts.ToastList/>
  </main>
}
