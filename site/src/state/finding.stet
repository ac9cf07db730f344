// Which young bird a touch means, for Listen and for Teach.
import shading { Vec2 }
import ../draw/birds
import ../draw/timing { Time }
import ../rules/world { World }
import ../rules/youngster { Youngster }

// A touch that's on no bird still means one whose middle is this near, in map units. Teach allows
// less, since a touch on the ground beside a bird can go to another that has no lesson yet.
pub const listen_reach: F32 = 1.6
pub const teach_reach: F32 = 0.9

// Of the young birds that are drawn at a place, this is the one whose middle is nearest. If there's
// none, a bird whose middle is within `reach` will do.
pub fn touched(place: Vec2, reach: F32, world: World, perches: [Vec2], time: Time) -> Youngster? {
  var found = world.youngsters.filter(bird => birds.youngster(bird, perches, time).covers(place))
  if found.is_empty() {
    found = world.youngsters.filter(bird => distance_to(bird, place, perches, time) < reach)
  }

  nearest(found, place, perches, time)
}

pub fn nearest(among: [Youngster], place: Vec2, perches: [Vec2], time: Time) -> Youngster? {
  among.min_by(bird => distance_to(bird, place, perches, time))
}

fn distance_to(bird: Youngster, place: Vec2, perches: [Vec2], time: Time) -> F32 {
  (birds.middle_of(bird, perches, time) - place).length()
}
