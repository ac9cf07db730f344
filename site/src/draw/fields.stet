// Each territory is a wash of watercolor. Neighbors that sing alike run together, and pigment
// gathers along the edges where the song changes.
import shading {
  Quad, Rgb, Rgba, Vec2, abs, direction, exp, fract, noise, random, sin, smoothstep, srgb, vec2,
  white,
}
import ../map/atlas
import ../map/geometry { distance_to_line }
import ../rules/credit { Singers }
import ../rules/song { syllables_per_song }
import ../rules/territories { Side, Territory, per_side }
import ../rules/world { World, farewell_days }
import ./painting { Painted }
import ./palette { gold, ink, paper }
import ./shapes
import ./spotlight { Spotlight, fading }
import ./timing { Time }

// While a lesson is chosen the rest of the map fades, so that no yellow dialect passes for gold.
const unlit_fading: F32 = 0.85
const gilt_edge: Rgb = srgb(0x8a5a00)

// `contrasts` say how different the song is across each side, from 0.0 to 1.0. A new owner's color
// spreads over the old one as `bloom` goes from 0.0 to 1.0. `din` is 1.0 beside a road.
// `gilded_syllables` counts those that its owner has from the lesson that's chosen.
pub data Field {
  home: Vec2,
  corners: [Vec2; 6],
  contrasts: [F32; 6],
  color: Rgb,
  old_color: Rgb,
  bloom: F32,
  furrows: Vec2,
  din: F32,
  fading: F32,
  gilded_syllables: i32,
}

pub fn all(world: World, time: Time, spotlight: Spotlight?, lit: Singers? = none) -> List<Field> {
  territories.all().map(territory => {
    owner = world.flock.owners[territory]
    last_song = world.farewells.last_where(it => it.territory == territory)?.adult.song
    Field {
      home: atlas.home(territory),
      corners: atlas.outline(territory),
      contrasts: per_side(side => contrast(world, territory, side)),
      color: palette.wash(owner.song.tune()),
      old_color: palette.wash((last_song else owner.song).tune()),
      bloom: time.progress(owner.settled_on, farewell_days),
      furrows: direction(random(territory) * 6) * (5 + random(territory + 500) * 3),
      din: if world.land.noisy.has(territory) { 1 } else { 0 },
      fading: if spotlight is none and lit is not none {
        unlit_fading
      } else {
        fading(spotlight, territory)
      },
      gilded_syllables: gilded_syllables(lit, territory),
    }
  })
}

fn gilded_syllables(lit: Singers?, territory: Territory) -> i32 {
  singers = lit else return 0
  if singers.whole.has(territory) { 2 } else if singers.in_part.has(territory) { 1 } else { 0 }
}

fn contrast(world: World, territory: Territory, side: Side) -> F32 {
  neighbor = territories.neighbor(territory, side) else return 1
  owners = world.flock.owners
  shared = owners[territory].song.likeness(owners[neighbor].song, is_noisy: false)
  (1 - F32(shared) / syllables_per_song).sqrt()
}

pub Field is Painted {
  fn quad(self) -> Quad { Quad.square(@home, 9.5) }

  fn color_at(self, place: Vec2, pixel: F32) -> Rgba? {
    if (place - @home).length() > 9.5 { return none }
    at = place + (vec2(noise(place * 0.45), noise(place * 0.45 + 30)) - 0.5) * 1.1

    var outside: F32 = -99, rim: F32 = 0
    for k in 0..6 {
      (start, end) = (@corners[k], @corners[(k + 1) % 6])
      beyond = (at - start).cross((end - start).normalize_or_zero())
      outside = max(outside, beyond + 0.025 + @contrasts[k] * 0.2)
      rim = max(rim, @contrasts[k] * exp(-distance_to_line(at, start, end) * 1.25))
    }

    if outside > pixel { return none }
    blotches = noise(place * 0.13) * 0.6 + noise(place * 0.6) * 0.3 + noise(place * 3.1) * 0.1
    front = @bloom * 12 - 2 - (at - @home).length() + blotches * 2
    pigment = @old_color.mix(@color, smoothstep(-1, 1, front))
    furrow = smoothstep(0.3, 1, sin(at.dot(@furrows))) * smoothstep(0.5, 0.2, pixel) * 0.09
    density = 0.42 + @furrows.x * 0.009 + blotches * 0.5 + rim * 0.95 + furrow
    color = if @gilded_syllables == 0 {
      on_paper(pigment, density)
        .mix(ink, @din * zigzags(place, pixel) * 0.68)
        .mix(paper * 0.93, @fading * 0.8)
    } else {
      gilding(@gilded_syllables == 2, place, outside, pixel)
    }

    color.with_alpha(shapes.coverage(outside, pixel * 1.3))
  }
}

// Watercolor filters the light that the paper reflects, so thicker paint is deeper and not grayer.
fn on_paper(pigment: Rgb, density: F32) -> Rgb {
  paper * (pigment / paper).map(share => max(share, 0.001).pow(density))
}

// Solid gold, or gold in stripes. Each territory has an edge of its own, so that they can be
// counted.
fn gilding(is_whole: Bool, place: Vec2, outside: F32, pixel: F32) -> Rgb {
  stripe = shapes.coverage(abs(fract((place.x + place.y) / 3) - 0.5) * 2.1 - 0.45, pixel)
  fill = if is_whole { gold } else { white.mix(gold, stripe) }
  gilt_edge.mix(fill, shapes.coverage(outside + 0.22, pixel))
}

// The hatching that marks a noisy territory.
fn zigzags(place: Vec2, pixel: F32) -> F32 {
  height = place.y + abs(fract(place.x * 0.55) - 0.5) * 1.3
  shapes.coverage(abs(fract(height / 1.5) - 0.5) * 1.5 - 0.16, pixel)
}
