// Which young bird a touch would teach.
import shading { Vec2 }
import ../draw/birds
import ../draw/timing { Time }
import ../map/atlas
import ../rules/world { World }
import ../rules/youngster { Youngster }

// The radius of a young bird's body, in map units.
const body_radius: F32 = 0.9

// A bird that's touched is taught, even if it's in the air over a hedge. Otherwise it's the nearest
// in earshot of the ground that was touched.
pub fn nearest_to(place: Vec2, world: World, perches: [Vec2], time: Time) -> Youngster? {
  touched = world.youngsters.filter(
    bird => bird.stage != :leaving and distance_to(bird, place, perches, time) < body_radius
  )
  pupils = if touched.is_empty() {
    world.pupils_in_earshot(try atlas.territory_at(place))
  } else {
    touched
  }

  pupils.min_by(bird => distance_to(bird, place, perches, time))
}

fn distance_to(bird: Youngster, place: Vec2, perches: [Vec2], time: Time) -> F32 {
  (birds.youngster(bird, perches, time).body_center() - place).length()
}
