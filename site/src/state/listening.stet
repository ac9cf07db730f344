// Which songs are showing on the map, and what a touch on one of them does.
import shading { Vec2 }
import ../draw/bubble_placing
import ../draw/bubbles { Bubble, hovered_scale }
import ../draw/chorus { Solo }
import ../draw/timing { Time }
import ../map/atlas
import ../rules/song { Part }
import ../rules/territories { Territory }
import ../rules/youngster { Youngster }
import ../sound/speaker
import ./finding
import ./life
import ./selection
import ./viewport

// The territory whose song is held open by the mouse.
var hovered: Territory? = none

// Finding a place for its bubble takes a search, so that isn't done again at every frame.
live singers_solo = followed_solo()

// Later ones cover earlier ones. The chorus falls silent to leave a path or a lesson's singers
// clear.
pub fn solos() -> List<Solo> {
  var shown = List<Solo>()
  if not selection.is_highlighting {
    shown = chorus.solos(life.world(), life.landscape.perches, life.time())
      .filter(solo => solo.territory != @hovered)
  }

  if @singers_solo is some(solo) { shown.push(solo) }
  if @hovered is some(territory) and territory != @singers_solo?.territory {
    shown.push(hovered_solo(territory))
  }

  shown
}

fn followed_solo() -> Solo? {
  if selection.has_left { return none }
  followed = try selection.bird
  :grown(adult) = followed else return none
  (territory, perches) = (followed.place(), life.landscape.perches)
  bubble = bubble_placing.for_singer(adult, territory, selection.trail, perches, life.world().today)
  Solo { territory, bubble }
}

fn hovered_solo(territory: Territory) -> Solo {
  (sung, perch) = (life.world().flock.owners[territory].song, life.landscape.perches[territory])
  Solo { territory, bubble: Bubble.of(sung, perch, hovered_scale, life.world().today) }
}

fn phrase_at(place: Vec2) -> (Territory, Part)? {
  solos().filter_map(solo => (solo.territory, try solo.bubble.part_at(place))).last()
}

// A bubble stays open while the mouse is over it, so that its phrases can be reached. The
// singer's comes first, since the way to it may lead under other birds' bubbles.
pub fn hover(place: Vec2?) {
  @hovered = if place is some(at) { song_held_at(at) } else { none }
}

fn song_held_at(place: Vec2) -> Territory? {
  if @singers_solo is some(solo) and solo.bubble.part_at(place) is not none {
    return solo.territory
  }

  if phrase_at(place) is some((territory, _)) { territory } else { atlas.territory_at(place) }
}

pub fn touch(place: Vec2) {
  if phrase_at(place) is some((territory, part)) { return selection.trace_owner(territory, part) }
  if youngster_at(place) is some(bird) { return selection.follow(bird.ring) }
  territory = atlas.territory_at(place) else return selection.clear()
  selection.trace_owner(territory, :opening)
}

fn youngster_at(place: Vec2) -> Youngster? {
  finding.touched(place, finding.listen_reach, life.world(), life.landscape.perches, life.time())
}

// Plays the songs that have begun in view since an earlier moment. Only some birds are heard, or it
// would be a din.
pub fn play_chorus_since(earlier: Time) {
  if not speaker.is_on or selection.is_highlighting { return }
  for territory in 0..territories.count by 3 {
    if not chorus.has_begun(territory, earlier, life.time()) { continue }
    (x, y) = viewport.lens.to_screen(life.landscape.perches[territory])
    if not (0 < x < viewport.lens.width and 0 < y < viewport.lens.height) { continue }
    tune = life.world().flock.owners[territory].song.tune()
    speaker.play(tune, volume: 0.035, side: x / viewport.lens.width * 2 - 1)
  }
}
