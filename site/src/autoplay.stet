// Taps Forward or the rescue's keys in time, while the player is free to put in taps of her own.
import icons { Icon }
import ./count { Tap }
import ./play
import ./sound
import ./take_back { TakeBackButton }

var is_playing = false
var beats_a_minute = 200
var is_rescuing = false

// Any tap after these is Forward.
pub live planned_taps = if @is_rescuing { play.rescue } else { List<Tap>() }
live next_tap = @planned_taps.first() else Tap.forward

pub fn stop() { @is_playing = false }

fn start() {
  claim before play.start_over() { play.game.count.is_over() }

  if play.game.count.is_over() { play.start_over() }
  @is_playing = true
  play.tap(@next_tap)
}

fn start_over() {
  stop()
  play.start_over()
}

// A tap of the player's takes the place of a beat, so the wait starts again after every syllable.
task keep_time {
  run while @is_playing
  restart on play.game.count.syllables_sung(), sound.is_tab_visible

  if play.game.count.is_over() or not sound.is_tab_visible { return stop() }
  await sleep(1m / @beats_a_minute * play.game.rhyme.beats_before(play.game.count.melody.size))
  play.tap(@next_tap)
}

pub view Transport() {
  <div class="transport">
    <TakeBackButton/>
    <PlayButton/>
    <label class="rescuing">
      <input type="checkbox" role="switch" checked={edit @is_rescuing}/>
      "Save my favorite"
    </label>
    <label class="tempo">
      "Tempo"
      <input type="range" min="80" max="480" step="20" value={edit @beats_a_minute}/>
    </label>
    <StartOverButton/>
  </div>
}

view PlayButton() {
  <button class="play" on.click={if @is_playing { stop() } else { start() }}>
    <Icon name={if @is_playing { icons.pause } else { icons.play }}/>
    if @is_playing { "Pause" } else { "Sing it for me" }
  </button>
}

view StartOverButton() {
  <button class.primary={play.game.count.is_over()} on.click={start_over()}>
    <Icon name={icons.rotate_ccw}/>"Start over"
  </button>
}
