// The sea is painted in bands that grow paler away from the land, as on an old chart.
import shading { Quad, Rgb, Rgba, Vec2, noise, srgb }
import ../map/atlas
import ../rules/territories { Territory }
import ./painting { Painted }
import ./palette { paper }
import ./shapes

const shallows: Rgb = srgb(0xbfdcd8)

// One band is a blob around each home on the coast. The blobs overlap and hide each other's edges.
pub data Blob { center: Vec2, radius: F32, color: Rgb }

// The last band is bare paper, and reaches inland so that no sea shows between the fields.
pub fn blobs() -> List<Blob> {
  coast = territories.all().filter(territory => territories.adjoining(territory).size < 6)
  band(coast, 15.5, 0.2)
    + band(coast, 12.6, 0.5)
    + band(coast, 9.7, 0.8)
    + band(territories.all(), 6.8, 0)
}

fn band(around: [Territory], radius: F32, depth: F32) -> List<Blob> {
  around.map(it => Blob { center: atlas.home(it), radius, color: paper.mix(shallows, depth) })
}

pub Blob is Painted {
  fn quad(self) -> Quad { Quad.square(@center, @radius + 1) }

  fn color_at(self, place: Vec2, pixel: F32) -> Rgba? {
    edge = shapes.circle(place, @center, @radius) + (noise(place * 0.3 + @radius) - 0.5) * 1.6
    @color.with_alpha(shapes.coverage(edge, pixel * 1.5))
  }
}
