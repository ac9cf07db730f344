// The phrase that the viewer is composing, and who it's taught to.
import shading { Vec2 }
import widgets/toasts
import ../map/atlas
import ../rules/phrase { Beat, Syllables }
import ../rules/song { Part }
import ../rules/syllable { Syllable }
import ../rules/youngster { Youngster }
import ../sound/speaker
import ./life
import ./listening
import ./selection

// A lesson goes to a bird within this many hops of the touch, so never to one behind a hedge.
const earshot = 3

pub var syllables: Syllables = [
  Syllable { shape: :trill, pitch: :blue },
  Syllable { shape: :whistle, pitch: :green },
]

pub var part = Part.opening

pub fn set_syllable(beat: Beat, sound: Syllable) {
  @syllables[beat] = sound
  speaker.play([@syllables])
}

pub fn set_part(chosen: Part) { @part = chosen }

pub fn pupil_near(place: Vec2) -> Youngster? {
  nearby = life.world.land.within_reach(try atlas.territory_at(place), earshot)
  life.world.youngsters
    .filter(bird => bird.stage != :leaving and nearby.any(reach => reach.territory == bird.place()))
    .min_by(bird => (listening.where_is(bird) - place).length())
}

// The pupil is then followed, to show what comes of the lesson. Returns whether there was one.
pub fn teach_near(place: Vec2) -> Bool {
  pupil = pupil_near(place) else {
    toasts.show("Only a young bird can learn, and there's none in earshot just now.")
    return false
  }

  gift = life.teach(pupil.ring, @part, @syllables) else return false
  selection.follow(pupil.ring)
  selection.trace_phrase(@part, gift)
  true
}
