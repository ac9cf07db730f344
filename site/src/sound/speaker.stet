// Plays songs aloud, once the viewer has asked for that.
import browser
import ../rules/phrase { Syllables }
import ../rules/syllable { Syllable }
import ./voice

// A beat is as long as a syllable takes to appear in a bubble.
const beat_seconds = 0.3
const syllable_seconds = 0.24
const points_per_syllable = 32

pub var is_on = false

// A browser allows sound only after a click, so this is made when it's first turned on.
var audio: AudioContext? = none

pub fn toggle() {
  if @audio is none and window.supports("AudioContext") { @audio = AudioContext() }
  @is_on = not @is_on
}

// `side` runs from -1.0 for the left to 1.0 for the right.
pub fn play(phrases: [Syllables], volume: F64 = 0.14, side: F64 = 0) {
  if not @is_on { return }
  context = @audio else return
  output = StereoPannerNode(context, pan: side)
  output.connect(context.destination)
  for beat, sound in phrases.flat_map(syllables => syllables) {
    sing(sound, context.current_time + F64(beat) * beat_seconds, volume, context).connect(output)
  }
}

fn sing(sound: Syllable, start: F64, volume: F64, context: AudioContext) -> GainNode {
  (tone, envelope) = (OscillatorNode(context), GainNode(context, gain: 0))
  tone.frequency.set_value_at_time(voice.frequency(sound, 0), start)
  envelope.gain.set_value_at_time(0, start)
  for point in 1..=points_per_syllable {
    along = F64(point) / points_per_syllable
    time = start + along * syllable_seconds
    tone.frequency.linear_ramp_to_value_at_time(voice.frequency(sound, along), time)
    envelope.gain.linear_ramp_to_value_at_time(voice.loudness(sound.shape, along) * volume, time)
  }

  tone.connect(envelope)
  tone.start(start)
  tone.stop(start + syllable_seconds)
  envelope
}
