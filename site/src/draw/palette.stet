// The map's colors.
import math { tau }
import shading { Rgb, Vec2, direction, fract, random, srgb }
import ../rules/song { Tune }
import ../rules/syllable { Pitch, Syllable }

pub const paper: Rgb = srgb(0xf6efdf)
pub const ink: Rgb = srgb(0x3b2f2a)
pub const crimson: Rgb = srgb(0xb0123c)
pub const gold: Rgb = srgb(0xffc21f)

pub table pitch_color(pitch: Pitch) -> Rgb {
  :violet => srgb(0x7048c0)
  :blue   => srgb(0x1f7ad0)
  :green  => srgb(0x1d9e66)
  :yellow => srgb(0xe0ae00)
  :orange => srgb(0xf2681c)
  :pink   => srgb(0xe8388a)
}

pub const hue_count = 12

// These go round the color wheel in step with the pitches, two washes to each.
const washes: [Rgb; hue_count] = [
  srgb(0xb79ce6), srgb(0x98a8ee), srgb(0x7dbdee), srgb(0x6fd0d2), srgb(0x84d3a2), srgb(0xbbdc78),
  srgb(0xf3dc66), srgb(0xf9c15f), srgb(0xf9a26b), srgb(0xf58b7e), srgb(0xf292b4), srgb(0xdb9adb),
]

pub fn hue_color(hue: Int) -> Rgb { washes[hue].mix(paper, 0.15) }

pub fn nearest_hue(tune: Tune) -> Int {
  hue_of(tune).round().to_int_clamped(0, hue_count) % hue_count
}

// The color in which a song's territory is painted. The shapes make it a little paler or deeper.
pub fn wash(tune: Tune) -> Rgb {
  hue = hue_of(tune)
  below = hue.floor().to_int_clamped(0, hue_count - 1)
  paleness = tune.sum(sounds => quirk(sounds[0], 6) + quirk(sounds[1], 7))
  washes[below]
    .mix(washes[(below + 1) % hue_count], hue - F32(below))
    .mix(paper, 0.1 + paleness * 0.14)
}

// Each syllable pulls the hue toward its own, so similar songs tend to get similar colors.
// Averaging the colors themselves would only give mud.
fn hue_of(tune: Tune) -> F32 {
  var pull = Vec2.zero()
  for at, sound in tune.flat_map(syllables => syllables) {
    pull += direction((F32(Int(sound.pitch)) + quirk(sound, at) * 1.6) / F32(Pitch.all.size) * tau)
  }

  fract(pull.y.atan2(pull.x) / tau) * hue_count
}

// A number from -0.5 to 0.5 that a shape always has in the same position.
fn quirk(sound: Syllable, position: Int) -> F32 { random(Int(sound.shape) * 16 + position) - 0.5 }
