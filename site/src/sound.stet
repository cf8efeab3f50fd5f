// Decides what's heard: each tap's note, the chord of those who are out, and the closing solo.
import math { tau }
import ./choir { Choir, Voice }
import ./count { Seat }
import ./layout
import ./play

const syllable_length = 280ms

// At the end the chord rings on under the last singer, and then leaves them singing alone. The
// pause and the chord are both timed from the last tap.
const pause_before_solo = 600ms
const closing_chord = 3s
const solo_length = 4500ms

pub var is_on = true
pub var is_tab_visible = true
var has_chord_ended = false

live is_audible = @is_on and @is_tab_visible

live held = if @is_audible and not @has_chord_ended {
  play.game.count.chord().map(seat => voice_of(seat))
} else {
  List<Voice>()
}

pub fn toggle() {
  @is_on = not @is_on
  Choir.cut_short()
}

pub fn sing(seat: Seat, syllable: Str, length: Duration = syllable_length) {
  claim Choir.sing.calls.size == if old @is_audible { 1 } else { 0 }
  claim before Choir.sing(voice, sung, _) {
    voice.note == play.game.children[seat].note and sung == syllable
  }

  if @is_audible { Choir.sing(voice_of(seat), syllable, length) }
}

// A child is heard from the side of the picture that they're on.
fn voice_of(seat: Seat) -> Voice {
  laps = layout.laps_of(seat, play.game.count.ring_size)
  Voice { seat, note: play.game.note_of(seat), pan: (laps * tau).sin() * 0.6 }
}

task hold_chord {
  restart on @held

  Choir.hold(@held)
}

fn sing_solo() {
  claim before sing(singer, _, _) { play.game.count.singers.has(singer) }

  sing(play.game.count.next_singer(), "la", length: solo_length)
}

task finish_song {
  restart on play.game.count.is_over(), play.taps_sung

  @has_chord_ended = false
  if not play.game.count.is_over() { return }
  await sleep(pause_before_solo)
  sing_solo()
  await sleep(closing_chord - pause_before_solo)
  @has_chord_ended = true
}

// Nobody wants a chord droning from a tab that they can't see.
task watch_tab {
  loop {
    await Window.wait_for(["visibilitychange"])
    @is_tab_visible = Window.is_visible()
  }
}
