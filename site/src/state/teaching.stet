// The phrase that the viewer is composing, and who it's taught to.
import shading { Vec2 }
import widgets/toasts
import ../rules/phrase { Beat, Syllables, spell }
import ../rules/ring { Ring, name_of }
import ../rules/song { Part }
import ../rules/syllable { Syllable }
import ../sound/speaker
import ./life
import ./pupils { Choice }
import ./selection

pub var syllables: Syllables = [
  Syllable { shape: :trill, pitch: :blue },
  Syllable { shape: :whistle, pitch: :green },
]

pub var part = Part.opening

// The count tells one refusal from the next, if they say the same.
var refusal = ""
var refusals = 0

pub fn set_syllable(beat: Beat, sound: Syllable) {
  @syllables[beat] = sound
  speaker.play([@syllables])
}

pub fn set_part(chosen: Part) { @part = chosen }

pub fn choice_at(place: Vec2) -> Choice {
  pupils.choose(place, @part, life.world(), life.landscape.perches, life.time())
}

// The pupil is then followed, to show what comes of the lesson. Returns whether there was one.
pub fn teach_near(place: Vec2) -> Bool {
  match choice_at(place) {
    :pupil(bird) => return teach(bird.ring)
    :has_one(ring, held) => say(
      "{name_of(ring)}, ring {ring}, already has your {@part.name} “{spell(held)}”, and keeps it."
    )
    :has_given_up(ring) =>
      say("{name_of(ring)}, ring {ring}, has given up on finding a territory, and won't learn.")
    :all_have_one => say("Every young bird in earshot already has one of your {@part.name}s.")
    :none_in_earshot => say("Only a young bird can learn, and there's none in earshot just now.")
  }

  false
}

// A new message replaces the last. Only a toast that has a button goes when its caller is stopped,
// so this one has a blank button, which the styles leave out.
task show_refusal {
  run while @refusals > 0
  restart on @refusals

  _ = await toasts.show_with_button(@refusal, "", duration: 5s)
}

fn say(text: Str) { (@refusal, @refusals) = (text, @refusals + 1) }

fn teach(ring: Ring) -> Bool {
  given = life.teach(ring, @part, @syllables) else return false
  selection.follow(ring)
  selection.trace_phrase(@part, given)
  true
}
