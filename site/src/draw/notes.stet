// Single syllables in the air. They hop from a tutor to its pupil, and float up from a bird that's
// practicing.
import math { pi }
import shading { Vec2, sin, vec2 }
import ../rules/song { Song }
import ../rules/world { World }
import ./birds { flight_days }
import ./glyphs { Glyph }
import ./timing { Time }

pub fn in_the_air(world: World, perches: [Vec2], time: Time) -> List<Glyph> {
  world.youngsters.flat_map(bird => {
    head = birds.middle_of(bird, perches, time) - vec2(0, 1)
    match bird.stage {
      :listening => {
        days = bird.stage.days_per_turn - flight_days
        (tutor, perch) = (world.flock.owners[bird.place()], perches[bird.place()] - vec2(0, 1))
        flying(tutor.song, perch, head, time.progress(bird.turn_began + flight_days, days))
      }
      :practicing => {
        progress = time.progress(bird.turn_began, bird.stage.days_per_turn)
        flying(bird.memory.practiced[0], head, head - vec2(0, 3), progress)
      }
      else => []
    }
  })
}

// The first syllable of each phrase sets off in turn, and swells and shrinks along an arc.
fn flying(sung: Song, from: Vec2, to: Vec2, progress: F32) -> List<Glyph> {
  var glyphs = List<Glyph>()
  for order, phrase in sung.phrases {
    along = progress * 2 - F32(order) * 0.5
    if not 0 < along < 1 { continue }
    arc = sin(along * pi)
    glyphs.push(
      Glyph.of(phrase.syllables[0], from.mix(to, along) - vec2(0, arc * 1.9), arc.sqrt() * 0.62)
    )
  }

  glyphs
}
