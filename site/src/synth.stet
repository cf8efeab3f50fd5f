// Makes the children's voices with Web Audio. Nothing here is recorded.
import browser
import random
import ./choir { Choir, Voice }
import ./notes
import ./voice { Puff, Vowel }

const melody_level = 0.2
const chord_level = 0.06

// Everything that's connected to `input` is heard with a little echo.
data Hall { context: AudioContext, input: GainNode, noise: AudioBuffer }

data Tone { voice: Voice, throat: OscillatorNode, vibrato: OscillatorNode, volume: GainNode }

var opened_hall: Hall? = none
var melody: Tone? = none
var chord: List<Tone> = []

pub data Synth {}

pub Synth is Choir {
  fn sing(self, singer: Voice, syllable: Str, length: Duration) {
    sing_syllable(singer, syllable, length)
  }

  fn cut_short(self) { end_syllable() }
  fn hold(self, voices: [Voice]) { hold_chord(voices) }
}

fn sing_syllable(singer: Voice, syllable: Str, length: Duration) {
  hall = open_hall() else return
  now = hall.context.current_time
  end_syllable()
  if voice.puff_of(syllable) is some(puff) { hall.puff(puff) }

  // A singer slides up to the note, swells quickly, and trails away.
  tone = hall.tone(singer, voice.vowel_of(syllable))
  tone.throat.detune.set_value_at_time(-45, now)
  tone.throat.detune.set_target_at_time(0, now, 0.025)
  tone.volume.gain.set_target_at_time(melody_level, now, 0.014)
  tone.release(now + F64(length.ms()) / 1000.0, 0.12)
  @melody = tone
}

fn end_syllable() {
  if @melody.take() is some(tone) { tone.release(tone.volume.context.current_time, 0.03) }
}

fn hold_chord(voices: [Voice]) {
  if voices.is_empty() and @chord.is_empty() { return }
  hall = open_hall() else return
  now = hall.context.current_time
  for tone in @chord {
    if not voices.has(tone.voice) { tone.release(now, 0.25) }
  }

  @chord.retain(tone => voices.has(tone.voice))
  for singer in voices {
    if @chord.all(tone => tone.voice != singer) { @chord.push(hall.tone(singer, :oo)) }
  }

  // Each voice gives way a little as others join, so that the chord grows but stays underneath.
  level = chord_level / F64(voices.size).pow(0.3)
  for tone in @chord { tone.volume.gain.set_target_at_time(level, now, 0.2) }
}

// A browser allows sound only after a click or a key press, so the hall is made for the first note.
fn open_hall() -> Hall? {
  if @opened_hall is none and window.supports("AudioContext") { @opened_hall = Hall.new() }
  if @opened_hall is some(hall) and hall.context.state != :running { wake(hall.context) }
  @opened_hall
}

// A phone puts the sound to sleep for a call. If it won't wake, the next note asks again.
action wake(context: AudioContext) {
  restart if running

  await context.resume() catch _ { return }
}

fn Hall.new() -> Hall {
  context = AudioContext()
  input = GainNode(context)
  limiter = DynamicsCompressorNode(context, threshold: -10, knee: 8, ratio: 8)
  noise = fading_noise(context, 1.6)
  input.connect(limiter).connect(context.destination)
  input
    .connect(ConvolverNode(context, buffer: noise))
    .connect(GainNode(context, gain: 0.3))
    .connect(limiter)

  Hall { context, input, noise }
}

// This serves both as the echo's shape and as the breath in a consonant.
fn fading_noise(context: AudioContext, seconds: F64) -> AudioBuffer {
  length = (context.sample_rate * seconds).to_int() else panic("a sample rate is finite")
  buffer = context.create_buffer(2, length, context.sample_rate)
  var rng = random.new(1)
  for channel in 0..2 {
    var samples = List<F32>()
    for i in 0..length {
      left = 1.0 - F64(i) / F64(length)
      samples.push(F32((rng.float() * 2.0 - 1.0) * left * left * left))
    }

    buffer.copy_to_channel(samples, channel)
  }

  buffer
}

// Starts a voice, at no volume. Each seat has its own rate of vibrato, so a chord shimmers.
fn Hall.tone(self, singer: Voice, vowel: Vowel) -> Tone {
  frequency = notes.frequency(singer.note)
  wave =
    PeriodicWave(@context, imag: voice.harmonics(frequency, vowel), disable_normalization: true)
  throat = OscillatorNode(@context, frequency: frequency, periodic_wave: wave)
  vibrato = OscillatorNode(@context, frequency: 4.7 + F64(singer.seat) * 0.13)
  volume = GainNode(@context, gain: 0)
  vibrato.connect(GainNode(@context, gain: 11)).connect(throat.detune)
  throat.connect(volume).connect(StereoPannerNode(@context, pan: singer.pan)).connect(@input)
  throat.start()
  vibrato.start()
  Tone { voice: singer, throat, vibrato, volume }
}

fn Hall.puff(self, puff: Puff) {
  now = @context.current_time
  air = AudioBufferSourceNode(@context, buffer: @noise)
  teeth = BiquadFilterNode(@context, type: :bandpass, frequency: puff.hertz, q: 1.5)
  volume = GainNode(@context, gain: 0.14)
  volume.gain.set_target_at_time(0, now, puff.seconds / 2.0)
  air.connect(teeth).connect(volume).connect(@input)
  air.start(now, 0, puff.seconds * 4.0)
}

// Fades the tone from the time `at`, in place of any later fade. Both times are in seconds.
fn Tone.release(self, at: F64, fade: F64) {
  @volume.gain.cancel_scheduled_values(at)
  @volume.gain.set_target_at_time(0, at, fade)
  @throat.stop(at + fade * 8.0)
  @vibrato.stop(at + fade * 8.0)
}
