// What the page asks of its sound. It's a port so that a test can listen in.
import ./count { Seat }
import ./notes { Note }

// `pan` runs from -1 on the left to 1 on the right.
pub data Voice { seat: Seat, note: Note, pan: F64 }

pub port Choir {
  // There's one melody, so this cuts short the syllable before.
  sing(voice: Voice, syllable: Str, length: Duration)
  cut_short()

  // These voices hold their notes until a later call leaves them out.
  hold(voices: [Voice])
}
