// The opening day, as the tests know it.
import ../draw/timing { Time }
import ../rules/ring { Ring }
import ../rules/world { World, run }

// The opening day's birds, with no years kept. The tests compare the page with this.
pub fn world() -> World {
  var opening = World(seed, landscape().land())
  run(edit opening, years_gone_by * days_per_year)
  opening
}

pub const opening_time = Time { day: 6000, seconds: 0 }

// A young bird that several tests know, as its card is headed, and where it is on the opening day.
pub data KnownBird { title: Text, ring: Ring, place: Vec2 }

pub const holly = KnownBird { title: "Holly ring 4733", ring: 4733, place: vec2(138.4, 33.3) }
pub const larch = KnownBird { title: "Larch ring 4695", ring: 4695, place: vec2(109.4, 48.4) }

// Holly is the nearest young bird to this ground, and Burdock is the next.
pub const near_holly: Vec2 = vec2(135, 40)
pub const burdocks_ring: Ring = 4721
