// How a syllable sounds. `along` runs from 0.0 to 1.0 through it.
import math { pi, tau }
import ../rules/syllable { Pitch, Shape, Syllable }

// The pitches are on a pentatonic scale, so that any number of birds sound well together.
table hertz(pitch: Pitch) -> F64 {
  :violet => 1175
  :blue   => 1397
  :green  => 1760
  :yellow => 2093
  :orange => 2349
  :pink   => 2794
}

pub fn frequency(sound: Syllable, along: F64) -> F64 {
  octaves = match sound.shape {
    :whistle => 0.0
    :trill => (along * 5 * tau).sin() * 0.14
    :buzz => (along * 16 * tau).cos() * 0.09
    :chirp => 0.5 - (along * 2 - (along * 2).floor()) * 0.7
    :slur => (along - 0.6) * 0.55
  }

  hertz(sound.pitch) * 2.0.pow(octaves)
}

// A syllable swells and fades, and a chirp does so twice.
pub fn loudness(shape: Shape, along: F64) -> F64 {
  swells = if shape == :chirp { 2.0 } else { 1.0 }
  (along * swells * pi).sin().abs().pow(0.7)
}

test "whatever its shape, a syllable sounds higher for a higher pitch" {
  (shape, at) = (each(0..Shape.all.size), each(1..Pitch.all.size))
  lower = Syllable { shape: Shape.all[shape], pitch: Pitch.all[at - 1] }
  expect frequency(lower, 0.3) < frequency(Syllable { ..lower, pitch: Pitch.all[at] }, 0.3)
}

test "a syllable begins and ends in silence, so that it doesn't click" {
  expect Shape.all.all(shape => loudness(shape, 0) < 0.001 and loudness(shape, 1) < 0.001)
  expect Shape.all.all(shape => loudness(shape, 0.25) > 0.5)
}
