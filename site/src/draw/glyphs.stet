// The colored shape that stands for a syllable.
import shading { Quad, Rgb, Rgba, Vec2, abs, vec2, white }
import ../rules/phrase { Origin }
import ../rules/syllable { Shape, Syllable }
import ./painting { Painted }
import ./palette { ink }
import ./shapes { Layers, circle, rounded_box }

// What's drawn with a syllable to show how it began, on the map and in the notebook alike.
pub type Mark = plain | circled | underlined

pub table mark_of(origin: Origin) -> Mark {
  :slip(_)          => :circled
  :made_up          => :underlined
  :tutor or :viewer => :plain
}

pub data Glyph { center: Vec2, radius: F32, shape: Shape, color: Rgb, mark: Mark = :plain }

pub fn Glyph.of(sound: Syllable, center: Vec2, radius: F32) -> Glyph {
  Glyph { center, radius, shape: sound.shape, color: palette.pitch_color(sound.pitch) }
}

pub fn Glyph.distance(self, place: Vec2) -> F32 {
  radius = max(@radius, 0.001)
  outline(@shape, (place - @center) / radius) * radius
}

pub inline fn Glyph.add_to(self, edit layers: Layers, place: Vec2) {
  if @radius < 0.05 { return }
  match @mark {
    :plain => {}
    :circled => layers.add(abs(circle(place, @center, @radius * 1.32)) - @radius * 0.08, ink)
    :underlined => {
      under = place - @center - vec2(0, @radius * 1.32)
      layers.add(rounded_box(under, vec2(0.85, 0.15) * @radius, @radius * 0.1), ink)
    }
  }

  layers.add(@distance(place), @color)
}

// A glyph by itself has a white edge, so that it shows up on any field.
pub Glyph is Painted {
  fn quad(self) -> Quad { Quad.square(@center, @radius * 1.7) }

  fn color_at(self, place: Vec2, pixel: F32) -> Rgba? {
    var layers = Layers(pixel)
    layers.add(@distance(place) - @radius * 0.25, white)
    @add_to(edit layers, place)
    layers.finish(1)
  }
}

// A circle, a triangle, a square, a diamond or a crescent, each with a radius of about 1.0.
fn outline(shape: Shape, at: Vec2) -> F32 {
  match shape {
    :whistle => at.length() - 0.9
    :trill => max(abs(at.x) * 0.866 - at.y * 0.5 - 0.52, at.y - 0.75)
    :buzz => max(abs(at.x), abs(at.y)) - 0.78
    :chirp => (abs(at.x) * 1.25 + abs(at.y) - 1.12) * 0.62
    :slur => max(at.length() - 1, -circle(at, vec2(0.52, -0.42), 0.78))
  }
}
