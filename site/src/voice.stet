// Works out how a syllable should sound, by a rough guess from its English spelling.
import unicode

// A vowel is known by its two formants, which are the pitches in hertz that the mouth strengthens.
// These are about a child's.
pub table Vowel | low: F64 | high: F64 {
  ah            | 1000.0   | 1450.0
  eh            | 680.0    | 2400.0
  ee            | 380.0    | 3100.0
  oh            | 600.0    | 1050.0
  oo            | 400.0    | 900.0
}

// The puff of noise that a syllable begins with.
pub table Puff | hertz: F64 | seconds: F64 {
  hiss         | 7000.0     | 0.07
  click        | 3500.0     | 0.025
  breath       | 1400.0     | 0.05
}

pub fn vowel_of(syllable: Str) -> Vowel {
  letters = unicode.nfd(unicode.lower(syllable))
  for at in 0..letters.size {
    match letters.bytes[at..] {
      ['e', 'e' | 'a', ..] | ['i', ..] => return :ee
      ['o', 'o' | 'u', ..] | ['u', ..] => return :oo
      ['a', 'y' | 'i', ..] | ['e', ..] => return :eh
      ['y', ..] if at > 0 => return :ee
      ['o', ..] => return :oh
      ['a', ..] => return :ah
      else => {}
    }
  }

  :ah
}

pub fn puff_of(syllable: Str) -> Puff? {
  match try syllable.lower_ascii().bytes.first() {
    's' | 'z' | 'j' | 'x' => :hiss
    't' | 'k' | 'c' | 'q' | 'd' | 'g' => :click
    'h' | 'f' | 'p' | 'b' => :breath
    else => none
  }
}

// The strength of each multiple of the frequency, from 0 up. Their power adds up to 1, so that
// every note and vowel is about as loud.
pub fn harmonics(frequency: F64, vowel: Vowel) -> List<F64> {
  strengths = List.filled_by(14, multiple => strength(multiple, frequency, vowel))
  power = strengths.sum(it => it * it)
  strengths.map(it => it / power.sqrt())
}

fn strength(multiple: Int, frequency: F64, vowel: Vowel) -> F64 {
  if multiple == 0 { return 0.0 }

  // The fundamental is always strong, so that the tune is clear whatever the vowel.
  if multiple == 1 { return 1.0 }
  hertz = frequency * F64(multiple)
  (0.05 + 1.7 * resonance(hertz, vowel.low) + 1.2 * resonance(hertz, vowel.high)) / F64(multiple)
}

fn resonance(hertz: F64, formant: F64) -> F64 {
  distance = (hertz - formant) / (120.0 + formant * 0.06)
  1.0 / (1.0 + distance * distance)
}
