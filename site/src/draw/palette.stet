// The map's colors.
import math { tau }
import shading { Rgb, Vec2, direction, fract, random, srgb }
import ../rules/song { Tune }
import ../rules/syllable { Pitch }

pub const paper: Rgb = srgb(0xf6efdf)
pub const ink: Rgb = srgb(0x3b2f2a)
pub const crimson: Rgb = srgb(0xb0123c)
pub const gold: Rgb = srgb(0xffc21f)

pub table pitch_color(pitch: Pitch) -> Rgb {
  :violet => srgb(0x7048c0)
  :blue   => srgb(0x1f7ad0)
  :green  => srgb(0x1d9e66)
  :yellow => srgb(0xe0ae00)
  :orange => srgb(0xf2681c)
  :pink   => srgb(0xe8388a)
}

// These go round the color wheel in step with the pitches, two washes to each.
const washes: [Rgb; 12] = [
  srgb(0xb79ce6), srgb(0x98a8ee), srgb(0x7dbdee), srgb(0x6fd0d2), srgb(0x84d3a2), srgb(0xbbdc78),
  srgb(0xf3dc66), srgb(0xf9c15f), srgb(0xf9a26b), srgb(0xf58b7e), srgb(0xf292b4), srgb(0xdb9adb),
]

// The color in which a song's territory is painted. Each syllable pulls the hue toward its own, so
// similar songs get similar colors, and a song with no low notes is never blue. Averaging the
// colors themselves would only give mud.
pub fn wash(tune: Tune) -> Rgb {
  var pull = Vec2.zero(), paleness: F32 = 0
  for at, sound in tune.flat_map(syllables => syllables) {
    quirk = Int(sound.shape) * 16 + at * 2
    pull += direction((F32(Int(sound.pitch)) + (random(quirk) - 0.5) * 1.6) / 6 * tau)
    paleness += random(quirk + 1) - 0.5
  }

  turn = fract(pull.y.atan2(pull.x) / tau) * 12
  step = turn.to_int_clamped(0, 11)
  washes[step].mix(washes[(step + 1) % 12], turn - F32(step)).mix(paper, 0.1 + paleness * 0.14)
}
