// The phrase that the viewer is composing, and who it's taught to.
import shading { Vec2 }
import widgets/toasts
import ../rules/phrase { Beat, Syllables }
import ../rules/song { Part }
import ../rules/syllable { Syllable }
import ../rules/youngster { Youngster }
import ../sound/speaker
import ./life
import ./pupils
import ./selection

pub var syllables: Syllables = [
  Syllable { shape: :trill, pitch: :blue },
  Syllable { shape: :whistle, pitch: :green },
]

pub var part = Part.opening

pub fn set_syllable(beat: Beat, sound: Syllable) {
  @syllables[beat] = sound
  speaker.play([@syllables])
}

pub fn set_part(chosen: Part) { @part = chosen }

pub fn pupil_near(place: Vec2) -> Youngster? {
  pupils.nearest_to(place, life.world, life.landscape.perches, life.time())
}

// The pupil is then followed, to show what comes of the lesson. Returns whether there was one.
pub fn teach_near(place: Vec2) -> Bool {
  pupil = pupil_near(place) else {
    toasts.show("Only a young bird can learn, and there's none in earshot just now.")
    return false
  }

  gift = life.teach(pupil.ring, @part, @syllables) else return false
  selection.follow(pupil.ring)
  selection.trace_phrase(@part, gift)
  true
}
