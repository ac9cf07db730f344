// A song in a speech bubble. It's laid out around the bubble's center, and then scaled.
import shading { Quad, Rgb, Rgba, Vec2, clamp, exp, saturate, smoothstep, srgb, vec2 }
import ../map/atlas
import ../rules/calendar { Day }
import ../rules/phrase { Phrase }
import ../rules/song { Part, Song, per_part, syllables_per_song }
import ./glyphs { Glyph, mark_of }
import ./painting { Painted }
import ./palette { ink }
import ./shapes { Layers, rounded_box, taper }

const backing: Rgb = srgb(0xfffdf7)
const plain_tint: Rgb = srgb(0xf3ecdd)
const catchy_tint: Rgb = srgb(0xffe9a3)

const phrase_width: F32 = 5.3
const half_size: Vec2 = vec2(phrase_width * 1.5 + 0.35, 3.15)

// `speaker` is the point that the tail reaches for, and `tints` are the colors behind the phrases.
// `highlighted` is the position of the phrase that's outlined, if any is.
pub data Bubble {
  center: Vec2,
  speaker: Vec2,
  scale: F32,
  glyphs: [Glyph; syllables_per_song],
  tints: [Rgb; 3],
  highlighted: i32 = -1,
}

// The bubble is above its bird, or below it at the top of the map.
pub fn Bubble.of(sung: Song, bird: Vec2, scale: F32, today: Day) -> Bubble {
  upward: F32 = if bird.y < 14 { 1 } else { -1 }
  margin = half_size.x * scale + 1
  speaker = bird + vec2(0, upward * 1.9)
  center = vec2(clamp(bird.x, margin, atlas.size.x - margin), speaker.y + upward * 4.3 * scale)
  var glyphs = [glyph_for(sung, 0); syllables_per_song]
  for at in 1..syllables_per_song { glyphs[at] = glyph_for(sung, at) }
  tints = per_part(part => tint_for(sung.phrase(part), today))
  Bubble { center, speaker, scale, glyphs, tints }
}

fn tint_for(phrase: Phrase, today: Day) -> Rgb {
  if phrase.catchy_until > today { catchy_tint } else { plain_tint }
}

fn glyph_for(sung: Song, at: Int) -> Glyph {
  (phrase, beat) = (sung.phrases[at / 2], at % 2)
  sound = phrase.syllables[beat]
  x = F32(at / 2 - 1) * phrase_width + (F32(beat) - 0.5) * 2.25
  glyph = Glyph.of(sound, vec2(x, (2.5 - F32(Int(sound.pitch))) * 0.56), 1)
  Glyph { ..glyph, mark: mark_of(phrase.origins[beat]) }
}

// The bubble pops up, its syllables spring out one by one, and in the end it shrinks away.
pub fn Bubble.while_sung(take self, progress: F32) -> Bubble {
  swell = smoothstep(0, 0.05, progress) * smoothstep(1, 0.95, progress)
  (@center, @scale) = (@speaker.mix(@center, swell), @scale * max(swell, 0.01))
  for at in 0..syllables_per_song {
    age = progress / 0.4 * syllables_per_song - F32(at)
    @glyphs[at].radius = saturate(age * 4) * (1 + 0.3 * exp(-max(age, 0) * 2))
  }

  self
}

pub fn Bubble.highlight(edit self, part: Part) { @highlighted = i32(Int(part)) }

// The phrase that's at a place on the map, if the bubble is.
pub fn Bubble.part_at(self, place: Vec2) -> Part? {
  at = (place - @center) / @scale
  if rounded_box(at, half_size, 1.9) > 0.3 { none } else { Part.all[column_at(at.x, 3)] }
}

// Which of so many equal columns a point is in.
fn column_at(x: F32, columns: Int) -> Int {
  ((x / (phrase_width * 3) + 0.5) * F32(columns)).floor().to_int_clamped(0, columns - 1)
}

pub Bubble is Painted {
  fn quad(self) -> Quad {
    Quad.rectangle(@center, (half_size + vec2(1, 2)) * 2 * @scale, 0)
  }

  fn color_at(self, place: Vec2, pixel: F32) -> Rgba? {
    (at, tip) = ((place - @center) / @scale, (@speaker - @center) / @scale)
    body = min(rounded_box(at, half_size, 1.9), taper(at, tip * 0.55, tip, 0.9, 0.05))
    part = column_at(at.x, 3)
    tile = rounded_box(at - vec2(F32(part - 1) * phrase_width, 0), vec2(2.48, 2.65), 1.5)

    var layers = Layers(pixel / @scale)
    layers.add(rounded_box(at - vec2(0.2, 0.5), half_size, 1.9), ink, opacity: 0.15)
    layers.add(body - 0.13, ink, opacity: 0.75)
    layers.add(body, backing)
    if part == @highlighted { layers.add(tile - 0.24, ink) }
    layers.add(tile, @tints[part])
    @glyphs[part * 2].add_to(edit layers, at)
    @glyphs[part * 2 + 1].add_to(edit layers, at)
    layers.finish(1)
  }
}
