// A badge marks the place where a traced syllable began.
import shading { Quad, Rgb, Rgba, Vec2, vec2, white }
import ../map/atlas
import ../rules/territories { Territory }
import ../rules/trail { Leg, Trail }
import ./glyphs { Glyph }
import ./painting { Painted }
import ./palette { gold, ink }
import ./shapes { Layers, circle, rounded_box }

// How far each badge of a pair is from their middle.
const spread: Vec2 = vec2(2.1, 0)

pub fn along(trail: Trail, perches: [Vec2]) -> List<Badge> {
  trail.legs.flat_map(leg => at_start_of(leg, perches))
}

// A slip's badge has a dark ring for its rim, and the viewer's a gold one. A first bird's is
// square, with its syllable underlined.
pub fn at_start_of(leg: Leg, perches: [Vec2]) -> List<Badge> {
  leg.beats.map(beat => {
    center = middle_of_pair(leg.source.learning.place, perches) + spread * (F32(beat) * 2 - 1)
    (sound, origin) = (leg.source.syllables[beat], leg.source.origins[beat])
    glyph = if origin == :made_up {
      Glyph { ..Glyph.of(sound, center, 1.1), mark: :underlined }
    } else {
      Glyph.of(sound, center, 1.25)
    }

    Badge { glyph, rim: if origin == :viewer { gold } else { ink } }
  })
}

// It's below the perch, or as much nearer the home as it takes to have both badges in the
// territory.
fn middle_of_pair(territory: Territory, perches: [Vec2]) -> Vec2 {
  (below, home) = (perches[territory] + vec2(0, 2.4), atlas.home(territory))
  List.filled_by(4, quarters => below.mix(home, F32(quarters) / 4)).first_where(middle => {
    [middle - spread, middle + spread].all(center => atlas.depth_in(territory, center) > 0.3)
  }) else home
}

pub data Badge { glyph: Glyph, rim: Rgb }

pub Badge is Painted {
  fn quad(self) -> Quad { Quad.square(@glyph.center, 3) }

  fn color_at(self, place: Vec2, pixel: F32) -> Rgba? {
    var layers = Layers(pixel)
    if @glyph.mark == :underlined {
      square = rounded_box(place - @glyph.center, vec2(2.05, 2.05), 0.2)
      layers.add(square, @rim)
      layers.add(square + 0.14, white)
    } else {
      layers.add(circle(place, @glyph.center, 2.25), @rim)
      layers.add(circle(place, @glyph.center, 1.9), white)
    }

    @glyph.add_to(edit layers, place)
    layers.finish(1)
  }
}
