// A badge marks the place where a traced syllable began.
import shading { Quad, Rgb, Rgba, Vec2, vec2, white }
import ../rules/trail { Trail }
import ./glyphs { Glyph }
import ./painting { Painted }
import ./palette { gold, ink }
import ./shapes { Layers, circle }

// The rim is gold for a syllable of the viewer's, and dark for a slip.
pub fn along(trail: Trail, perches: [Vec2]) -> List<Badge> {
  trail.legs.flat_map(leg => leg.beats.map(beat => {
    center = perches[leg.source.lesson.place] + vec2(F32(beat) * 4.2 - 2.1, 2.4)
    rim = if leg.source.origins[beat] == :viewer { gold } else { ink }
    Badge { glyph: Glyph.of(leg.source.syllables[beat], center, 1.25), rim }
  }))
}

pub data Badge { glyph: Glyph, rim: Rgb }

pub Badge is Painted {
  fn quad(self) -> Quad { Quad.square(@glyph.center, 3) }

  fn color_at(self, place: Vec2, pixel: F32) -> Rgba? {
    var layers = Layers(pixel)
    layers.add(circle(place, @glyph.center, 2.25), @rim)
    layers.add(circle(place, @glyph.center, 1.9), white)
    @glyph.add_to(edit layers, place)
    layers.finish(1)
  }
}
