// The large bubble of the adult that the viewer is following.
import shading { Vec2 }
import ../rules/calendar { Day }
import ../rules/flock { Adult }
import ../rules/territories { Territory }
import ../rules/trail { Trail }
import ./bubbles { Bubble }

const scale: F32 = 1.25

// `traced` is the path of a phrase that it sings, or that it once practiced.
pub fn bubble_of(
  adult: Adult,
  home: Territory,
  traced: Trail?,
  perches: [Vec2],
  today: Day,
) -> Bubble {
  var bubble = Bubble.of(adult.song, perches[home], scale, today)
  if traced is some(trail) and adult.song.phrase(trail.part).syllables == trail.phrase.syllables {
    bubble.highlight(trail.part)
  }

  bubble
}
