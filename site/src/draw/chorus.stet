// Whose turn it is to sing out loud. This is only for the viewer, since a young bird can always
// hear the adult that it's visiting.
import shading { Vec2 }
import ../rules/territories { Territory, cell_of }
import ../rules/world { World }
import ./bubbles { Bubble, chorus_scale }
import ./timing { Time }

const song_seconds = 4.5
const turns_in_a_round = 18

// How far through its song a territory's owner is, from 0.0 to 1.0, if it's singing. The two
// offsets are chosen so that birds who live close together never sing at once.
pub fn song_progress(territory: Territory, time: Time) -> F32? {
  cell = cell_of(territory)
  offset = F64(cell.column) * 0.75488 + F64(cell.row) * 0.56984
  progress = time.cycle(song_seconds * turns_in_a_round, offset) * turns_in_a_round
  if progress < 1 { progress } else { none }
}

pub fn has_begun(territory: Territory, earlier: Time, now: Time) -> Bool {
  song_progress(territory, earlier) is none and song_progress(territory, now) is not none
}

pub data Solo { territory: Territory, bubble: Bubble }

pub fn solos(world: World, perches: [Vec2], time: Time) -> List<Solo> {
  territories.all().filter_map(territory => {
    progress = try song_progress(territory, time)
    sung = world.flock.owners[territory].song
    bubble = Bubble.of(sung, perches[territory], chorus_scale, world.today)
    Solo { territory, bubble: bubble.while_sung(progress) }
  })
}
