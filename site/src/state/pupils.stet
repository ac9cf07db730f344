// Which young bird a touch would teach, or why none.
import shading { Vec2 }
import ../draw/timing { Time }
import ../map/atlas
import ../rules/phrase { Syllables }
import ../rules/ring { Ring }
import ../rules/song { Part }
import ../rules/world { World }
import ../rules/youngster { Youngster }
import ./finding

// `has_one` is a bird that was touched, with the lesson that it already has for that part.
pub type Choice =
  | pupil(Youngster)
  | has_one(Ring, Syllables)
  | has_given_up(Ring)
  | all_have_one
  | none_in_earshot

// A bird that's touched is the only candidate, even if it's in the air over a hedge. Otherwise it's
// the nearest in earshot of the ground that was touched, of those with no lesson for this part.
pub fn choose(place: Vec2, part: Part, world: World, perches: [Vec2], time: Time) -> Choice {
  claim if result is :pupil(bird) { bird.stage != :leaving and not bird.memory.taught.has(part) }

  if finding.touched(place, finding.teach_reach, world, perches, time) is some(bird) {
    if bird.stage == :leaving { return :has_given_up(bird.ring) }
    given = bird.memory.taught.get(part) else return :pupil(bird)
    return :has_one(bird.ring, given.syllables)
  }

  in_earshot = world.pupils_in_earshot(atlas.territory_at(place) else return :none_in_earshot)
  if in_earshot.is_empty() { return :none_in_earshot }
  untaught = in_earshot.filter(bird => not bird.memory.taught.has(part))
  :pupil(finding.nearest(untaught, place, perches, time) else return :all_have_one)
}
