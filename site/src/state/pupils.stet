// Which young bird a touch would teach.
import shading { Vec2 }
import ../draw/birds
import ../draw/timing { Time }
import ../map/atlas
import ../rules/world { World }
import ../rules/youngster { Youngster }

pub fn nearest_to(place: Vec2, world: World, perches: [Vec2], time: Time) -> Youngster? {
  world.pupils_in_earshot(try atlas.territory_at(place))
    .min_by(bird => (birds.youngster(bird, perches, time).body_center() - place).length())
}
