// A badge marks the place where a traced syllable began.
import shading { Quad, Rgb, Rgba, Vec2, vec2, white }
import ../map/atlas
import ../rules/territories { Territory }
import ../rules/trail { Trail }
import ./glyphs { Glyph }
import ./painting { Painted }
import ./palette { gold, ink }
import ./shapes { Layers, circle }

// How far each badge of a pair is from their middle.
const spread: Vec2 = vec2(2.1, 0)

// The rim is gold for a syllable of the viewer's, and dark for a slip.
pub fn along(trail: Trail, perches: [Vec2]) -> List<Badge> {
  trail.legs.flat_map(leg => leg.beats.map(beat => {
    center = middle_of_pair(leg.source.lesson.place, perches) + spread * (F32(beat) * 2 - 1)
    rim = if leg.source.origins[beat] == :viewer { gold } else { ink }
    Badge { glyph: Glyph.of(leg.source.syllables[beat], center, 1.25), rim }
  }))
}

// It's below the perch, or as much nearer the home as it takes to have both badges in the
// territory.
fn middle_of_pair(territory: Territory, perches: [Vec2]) -> Vec2 {
  (below, home) = (perches[territory] + vec2(0, 2.4), atlas.home(territory))
  List.filled_by(4, quarters => below.mix(home, F32(quarters) / 4)).first_where(middle => {
    [middle - spread, middle + spread].all(center => atlas.depth_in(territory, center) > 0.3)
  }) else home
}

pub data Badge { glyph: Glyph, rim: Rgb }

pub Badge is Painted {
  fn quad(self) -> Quad { Quad.square(@glyph.center, 3) }

  fn color_at(self, place: Vec2, pixel: F32) -> Rgba? {
    var layers = Layers(pixel)
    layers.add(circle(place, @glyph.center, 2.25), @rim)
    layers.add(circle(place, @glyph.center, 1.9), white)
    @glyph.add_to(edit layers, place)
    layers.finish(1)
  }
}
