// A song in a speech bubble. It's laid out around the bubble's center, and then scaled.
import shading { Quad, Rgb, Rgba, Vec2, clamp, exp, saturate, smoothstep, srgb, vec2 }
import ../map/atlas
import ../rules/calendar { Day }
import ../rules/phrase { Phrase }
import ../rules/song { Part, Song, per_part, syllables_per_song }
import ./glyphs { Glyph, mark_of }
import ./guides
import ./painting { Painted }
import ./palette { ink }
import ./segments { Segment }
import ./shapes { Layers, rounded_box, taper }

const backing: Rgb = srgb(0xfffdf7)
const plain_tint: Rgb = srgb(0xf3ecdd)
const catchy_tint: Rgb = srgb(0xffe9a3)

// A bubble is a little larger under the mouse than in the chorus, and largest for the singer that
// the viewer is following.
pub const chorus_scale: F32 = 1
pub const hovered_scale: F32 = 1.05
pub const singer_scale: F32 = 1.25

// These are in the bubble's own units, which are map units at a scale of 1.
const phrase_width: F32 = 5.3
pub const half_size: Vec2 = vec2(phrase_width * 1.5 + 0.35, 3.15)
const shadow_offset: Vec2 = vec2(0.2, 0.5)
const corner_radius: F32 = 1.9

// Until a bubble is moved, its tail's tip is this far above or below its center.
const usual_tip: F32 = 4.3

// A tail tapers from a round root, whose middle is `root_inset` inside the box. That's a little
// less than the root's radius, so that the tail leaves the box at nearly its full width. The odd
// figure puts an unmoved bubble's root 55% of the way to its tip, as 3.15 - 0.55 * 4.3.
const root_radius: F32 = 0.9
const root_inset: F32 = 0.785

// In map units. A tail stops short of its bird, and only stretches a little way to reach it.
const tail_gap: F32 = 1.9
const longest_tail: F32 = 3.5

// `speaker` is the tip of the tail that points at `bird`, and `tints` are the colors behind the
// phrases. `highlighted` is the position of the phrase that's outlined, if any is.
pub data Bubble {
  center: Vec2,
  bird: Vec2,
  speaker: Vec2,
  scale: F32,
  glyphs: [Glyph; syllables_per_song],
  tints: [Rgb; 3],
  highlighted: i32 = -1,
}

// The bubble is above its bird, or below it at the top of the map.
pub fn Bubble.of(sung: Song, bird: Vec2, scale: F32, today: Day) -> Bubble {
  upward: F32 = if bird.y < 14 { 1 } else { -1 }
  margin = half_size.x * scale + 1
  speaker = bird + vec2(0, upward * tail_gap)
  center =
    vec2(clamp(bird.x, margin, atlas.size.x - margin), speaker.y + upward * usual_tip * scale)
  var glyphs = [glyph_for(sung, 0); syllables_per_song]
  for at in 1..syllables_per_song { glyphs[at] = glyph_for(sung, at) }
  tints = per_part(part => tint_for(sung.phrase(part), today))
  Bubble { center, bird, speaker, scale, glyphs, tints }
}

// The same bubble in another place, with its tail turned toward its bird.
pub fn Bubble.moved_to(self, center: Vec2) -> Bubble {
  root = center + root_toward((@bird - center) / @scale) * @scale
  length = min((@bird - root).length() - tail_gap, longest_tail)
  Bubble { ..self, center, speaker: root + (@bird - root).normalize_or_zero() * length }
}

// If the tail doesn't reach its bird, a line goes the rest of the way.
pub fn Bubble.leader(self) -> List<Segment> {
  if (@bird - @speaker).length() < tail_gap + 0.1 {
    []
  } else {
    guides.line([@speaker, @bird], ink)
  }
}

// A tail begins just inside the bubble, as near as it can to where it's going.
fn root_toward(tip: Vec2) -> Vec2 {
  tip.min(half_size - root_inset).max(-(half_size - root_inset))
}

fn tint_for(phrase: Phrase, today: Day) -> Rgb {
  if phrase.catchy_until > today { catchy_tint } else { plain_tint }
}

fn glyph_for(sung: Song, at: Int) -> Glyph {
  (phrase, beat) = (sung.phrases[at / 2], at % 2)
  sound = phrase.syllables[beat]
  x = F32(at / 2 - 1) * phrase_width + (F32(beat) - 0.5) * 2.25
  glyph = Glyph.of(sound, vec2(x, (2.5 - F32(Int(sound.pitch))) * 0.56), 1)
  Glyph { ..glyph, mark: mark_of(phrase.origins[beat]) }
}

// The bubble pops up, its syllables spring out one by one, and in the end it shrinks away.
pub fn Bubble.while_sung(take self, progress: F32) -> Bubble {
  swell = smoothstep(0, 0.05, progress) * smoothstep(1, 0.95, progress)
  (@center, @scale) = (@speaker.mix(@center, swell), @scale * max(swell, 0.01))
  for at in 0..syllables_per_song {
    age = progress / 0.4 * syllables_per_song - F32(at)
    @glyphs[at].radius = saturate(age * 4) * (1 + 0.3 * exp(-max(age, 0) * 2))
  }

  self
}

pub fn Bubble.highlight(edit self, part: Part) { @highlighted = i32(Int(part)) }

// The phrase that's at a place on the map, if the bubble is.
pub fn Bubble.part_at(self, place: Vec2) -> Part? {
  at = (place - @center) / @scale
  if box_at(at) > 0.3 { none } else { Part.all[column_at(at.x, 3)] }
}

pub fn Bubble.is_on_the_map(self) -> Bool {
  room = @center.min(atlas.size - @center) - half_size * @scale
  room.x > 0 and room.y > 0
}

// How far a place is from the box that has the phrases, given its offset from the box's center.
pub fn distance_to_box(offset: Vec2, scale: F32) -> F32 { box_at(offset / scale) * scale }

// How far a place is from anything that's painted, which includes the tail and the shadow.
pub fn Bubble.distance_to(self, place: Vec2) -> F32 {
  at = (place - @center) / @scale
  min(@body_at(at) - 0.13, shadow_at(at)) * @scale
}

fn box_at(at: Vec2) -> F32 { rounded_box(at, half_size, corner_radius) }

fn Bubble.body_at(self, at: Vec2) -> F32 {
  tip = (@speaker - @center) / @scale
  min(box_at(at), taper(at, root_toward(tip), tip, root_radius, 0.05))
}

fn shadow_at(at: Vec2) -> F32 { box_at(at - shadow_offset) }

// Which of so many equal columns a point is in.
fn column_at(x: F32, columns: Int) -> Int {
  ((x / (phrase_width * 3) + 0.5) * F32(columns)).floor().to_int_clamped(0, columns - 1)
}

pub Bubble is Painted {
  fn quad(self) -> Quad {
    reach = ((half_size + 1) * @scale).max((@speaker - @center).abs() + @scale)
    Quad.rectangle(@center, reach * 2, 0)
  }

  fn color_at(self, place: Vec2, pixel: F32) -> Rgba? {
    at = (place - @center) / @scale
    body = @body_at(at)
    part = column_at(at.x, 3)
    tile = rounded_box(at - vec2(F32(part - 1) * phrase_width, 0), vec2(2.48, 2.65), 1.5)

    var layers = Layers(pixel / @scale)
    layers.add(shadow_at(at), ink, opacity: 0.15)
    layers.add(body - 0.13, ink, opacity: 0.75)
    layers.add(body, backing)
    if part == @highlighted { layers.add(tile - 0.24, ink) }
    layers.add(tile, @tints[part])
    @glyphs[part * 2].add_to(edit layers, at)
    @glyphs[part * 2 + 1].add_to(edit layers, at)
    layers.finish(1)
  }
}
