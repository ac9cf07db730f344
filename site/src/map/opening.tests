// The opening day, as the tests know it.
import ../draw/timing { Time }
import ../rules/world { World }

// The opening day's birds, with no years kept. The tests compare the page with this.
pub fn world() -> World {
  var opening = World(seed, landscape().land())
  opening.run(years_gone_by * days_per_year)
  opening
}

pub const opening_time = Time { day: 6000, seconds: 0 }

// Where Holly, ring 4733, is on the opening day, and some ground that it's the nearest young bird
// to.
pub const holly: Vec2 = vec2(138.4, 33.3)
pub const near_holly: Vec2 = vec2(135, 40)
