// The picture of one sparrow. Its parts are measured from the middle of its body, facing right.
import shading { Quad, Rgb, Rgba, Vec2, abs, direction, fract, mix, smoothstep, srgb, vec2 }
import ./painting { Painted }
import ./palette { ink }
import ./shapes { Layers, circle, ellipse, taper }

pub data Plumage { back: Rgb, breast: Rgb, crown: Rgb, beak: Rgb, tail_length: F32 }

pub const adult: Plumage = Plumage {
  back: srgb(0x93603a),
  breast: srgb(0xeee2cf),
  crown: srgb(0x6e3a22),
  beak: srgb(0x4a3a34),
  tail_length: 1.75,
}

pub const elder: Plumage = Plumage { ..adult, back: srgb(0x8f7f72), crown: srgb(0x75695f) }

pub const fledgling: Plumage = Plumage {
  back: srgb(0xe3b35c),
  breast: srgb(0xfff5d2),
  crown: srgb(0xf0cd7a),
  beak: srgb(0xf08a1c),
  tail_length: 1.2,
}

// `at` is the spot on the ground, and the bird flies `height` above it. `facing` is 1.0 for right
// and -1.0 for left. `wingbeat` runs from -1.0 to 1.0, and `gape` opens the beak from 0.0 to 1.0.
pub data Sparrow {
  at: Vec2,
  size: F32,
  facing: F32,
  plumage: Plumage,
  height: F32 = 0,
  wingbeat: F32 = 0,
  gape: F32 = 0,
  tilt: F32 = 0,
  opacity: F32 = 1,
}

pub fn Sparrow.body_center(self) -> Vec2 { @at - vec2(0, @height) }

// Whether the bird itself is drawn at a place, and not just its shadow, however faded it is.
pub fn Sparrow.covers(self, place: Vec2) -> Bool {
  Sparrow { ..self, opacity: 1 }.color_at(place, 0.01) is some(color) and color.a > 0.5
}

pub Sparrow is Painted {
  fn quad(self) -> Quad {
    size = vec2(@size * 4.2, @size * 3.8 + @height)
    Quad.rectangle(@at - vec2(0, @height / 2 + @size * 0.2), size, 0)
  }

  fn color_at(self, place: Vec2, pixel: F32) -> Rgba? {
    var layers = Layers(pixel / @size)
    shadow = ellipse((place - @at) / @size, vec2(-0.1, 0.98), vec2(0.85, 0.2))
    layers.add(shadow, ink, opacity: 0.17)

    at = ((place - @body_center()) * vec2(@facing, 1) / @size).rotate(direction(@tilt))
    if @height == 0 {
      layers.add(taper(vec2(abs(at.x), at.y), vec2(0.15, 0.5), vec2(0.18, 0.95), 0.05, 0.04), ink)
    }

    @paint_body(edit layers, at)
    @paint_wing(edit layers, at)
    layers.finish(@opacity)
  }
}

// A singing bird throws its head back.
fn Sparrow.paint_body(self, edit layers: Layers, at: Vec2) {
  face = (at - vec2(0.55, -0.55 - @gape * 0.1)).rotate(direction(@gape * 0.55))
  head = circle(face, Vec2.zero(), 0.5)
  body = ellipse(at.rotate(direction(0.3)), Vec2.zero(), vec2(0.88, 0.68))
  tail = taper(at, vec2(-0.5, 0.1), vec2(-@plumage.tail_length, -0.3), 0.24, 0.13)
  beak =
    taper(vec2(face.x, abs(face.y - 0.05)), vec2(0.42, 0), vec2(0.85, @gape * 0.24), 0.14, 0.02)

  layers.add(min(min(head, body), tail) - 0.08, ink, opacity: 0.85)
  layers.add(beak, @plumage.beak)
  layers.add(tail, @plumage.back * 0.6)
  layers.add(min(head, body), @plumage.breast)
  layers.add(max(head, face.y + 0.14 - face.x * 0.25 + min(face.x, 0) * 0.9), @plumage.crown)
  layers.add(circle(face, vec2(0.17, -0.01), 0.095), ink * 0.3)
}

fn Sparrow.paint_wing(self, edit layers: Layers, at: Vec2) {
  shoulder = vec2(-0.05, -0.13)
  tip = if @height > 0 { vec2(-0.65, -0.35 - @wingbeat * 1.25) } else { vec2(-0.98, 0.16) }
  wing = taper(at, shoulder, tip, 0.42, 0.1)
  streaks = smoothstep(0.35, 0.15, abs(fract((at - shoulder).cross(tip - shoulder) * 4) - 0.5))
  layers.add(wing - 0.04, ink, opacity: 0.5)
  layers.add(wing, @plumage.back * mix(1.1, 0.55, streaks))
}
