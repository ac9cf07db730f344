// A hedge is a row of leafy bushes along a border, and some of them are in flower.
import shading { Quad, Rgb, Rgba, Vec2, floor, noise, random, saturate, smoothstep, srgb, vec2 }
import ../map/atlas
import ../rules/territories { Border }
import ./painting { Painted }
import ./shapes

const shade: Rgb = srgb(0x24472c)
const sunlit: Rgb = srgb(0x79a84a)
const blossom: Rgb = srgb(0xfff4ec)

const bushes_per_border = 5
const shadow_offset: Vec2 = vec2(0.35, 0.6)

// `vigor` runs from 0.0 to 1.0, and makes one bush differ from the next.
pub data Bush { center: Vec2, radius: F32, vigor: F32 }

// They're sorted so that nearer bushes overlap farther ones.
pub fn bushes(hedges: Set<Border>) -> List<Bush> {
  hedges.keys().flat_map(bushes_along).sorted_by(bush => (bush.center.y * 100).to_int_clamped())
}

fn bushes_along(border: Border) -> List<Bush> {
  (start, end) = atlas.ends_of(border)
  List.filled_by(bushes_per_border, k => {
    seed = ((border.first * 256 + border.second) * bushes_per_border + k) * 4
    stray = (vec2(random(seed), random(seed + 1)) - 0.5) * 0.7
    Bush {
      center: start.mix(end, (F32(k) + 0.5) / bushes_per_border) + stray,
      radius: 1.05 + random(seed + 2).powi(3) * 0.65,
      vigor: random(seed + 3),
    }
  })
}

pub Bush is Painted {
  fn quad(self) -> Quad { Quad.square(@center, @radius + 1.2) }

  fn color_at(self, place: Vec2, pixel: F32) -> Rgba? {
    leaves = noise(place * 2.4 + @vigor * 50)
    body = shapes.coverage(shapes.circle(place, @center, @radius) + (leaves - 0.5) * 0.45, pixel)
    shadow = smoothstep(0.3, -0.3, shapes.circle(place, @center + shadow_offset, @radius)) * 0.2
    if body + shadow == 0 { return none }

    facing_sun = (@center - place).dot(vec2(0.45, 0.75)) / @radius
    light = saturate(0.2 + facing_sun * 0.45 + (leaves - 0.5) * 0.5 + @vigor * 0.25)
    flowers = if @vigor > 0.8 { shapes.coverage(distance_to_flower(place), pixel) } else { 0 }
    foliage = shade.mix(sunlit, light).mix(blossom, flowers)
    shade.mix(foliage, body).with_alpha(max(body, shadow))
  }
}

// The map is divided into small squares, and some have a flower somewhere in them.
fn distance_to_flower(place: Vec2) -> F32 {
  square = (place * 1.7).map(floor)
  seed = (square.x + square.y * 400).to_int_clamped(0, 1_000_000) * 3
  if random(seed) > 0.3 { return 1 }
  shapes.circle(place, (square + vec2(random(seed + 1), random(seed + 2)) * 0.5 + 0.25) / 1.7, 0.14)
}
