// The sea is painted in bands that grow paler away from the land, as on an old chart.
import shading { Quad, Rgb, Rgba, Vec2, noise, srgb }
import ../map/atlas
import ../rules/territories
import ./painting { Painted }
import ./palette { paper }
import ./shapes

const shallows: Rgb = srgb(0xbfdcd8)

// One band is a blob around each home on the coast. The blobs overlap and hide each other's edges.
pub data Blob { center: Vec2, radius: F32, color: Rgb }

pub fn blobs() -> List<Blob> {
  coast = territories.all().filter(territory => territories.adjoining(territory).size < 6)
  List.filled_by(4, band => F32(band)).flat_map(band => {
    color = if band == 3 { paper } else { paper.mix(shallows, 0.2 + band * 0.3) }
    coast.map(it => Blob { center: atlas.home(it), radius: 15.5 - band * 2.9, color })
  })
}

pub Blob is Painted {
  fn quad(self) -> Quad { Quad.square(@center, @radius + 1) }

  fn color_at(self, place: Vec2, pixel: F32) -> Rgba? {
    edge = shapes.circle(place, @center, @radius) + (noise(place * 0.3 + @radius) - 0.5) * 1.6
    @color.with_alpha(shapes.coverage(edge, pixel * 1.5))
  }
}
