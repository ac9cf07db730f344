// Which young bird a touch means, and which it would teach.
import shading { Vec2 }
import ../draw/birds
import ../draw/timing { Time }
import ../map/atlas
import ../rules/phrase { Syllables }
import ../rules/ring { Ring }
import ../rules/song { Part }
import ../rules/world { World }
import ../rules/youngster { Youngster }

// The radius of a young bird's body, in map units.
const body_radius: F32 = 0.9

// `has_one` is a bird that was touched, with the lesson that it already has for that part.
pub type Choice =
  | pupil(Youngster)
  | has_one(Ring, Syllables)
  | has_given_up(Ring)
  | all_have_one
  | none_in_earshot

// A bird that's touched is the only candidate, even if it's in the air over a hedge. Otherwise it's
// the nearest in earshot of the ground that was touched, of those with no lesson for this part.
pub fn choose(place: Vec2, part: Part, world: World, perches: [Vec2], time: Time) -> Choice {
  claim if result is :pupil(bird) { bird.stage != :leaving and not bird.memory.taught.has(part) }

  if touched(place, body_radius, world, perches, time) is some(bird) {
    if bird.stage == :leaving { return :has_given_up(bird.ring) }
    given = bird.memory.taught.get(part) else return :pupil(bird)
    return :has_one(bird.ring, given.syllables)
  }

  in_earshot = world.pupils_in_earshot(atlas.territory_at(place) else return :none_in_earshot)
  if in_earshot.is_empty() { return :none_in_earshot }
  untaught = in_earshot.filter(bird => not bird.memory.taught.has(part))
  :pupil(untaught.min_by(bird => distance_to(bird, place, perches, time)) else return :all_have_one)
}

// Of the young birds that are drawn at a place, this is the one whose middle is nearest. If there's
// none, a bird whose middle is within `reach` will do.
pub fn touched(place: Vec2, reach: F32, world: World, perches: [Vec2], time: Time) -> Youngster? {
  var found = world.youngsters.filter(bird => birds.youngster(bird, perches, time).covers(place))
  if found.is_empty() {
    found = world.youngsters.filter(bird => distance_to(bird, place, perches, time) < reach)
  }

  found.min_by(bird => distance_to(bird, place, perches, time))
}

fn distance_to(bird: Youngster, place: Vec2, perches: [Vec2], time: Time) -> F32 {
  (birds.youngster(bird, perches, time).body_center() - place).length()
}
