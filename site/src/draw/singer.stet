// The large bubble of the adult that the viewer is following. While a phrase is traced, it moves
// out of the way of the badges and the red thread.
import shading { Vec2, vec2 }
import ../rules/calendar { Day }
import ../rules/flock { Adult }
import ../rules/song { Part }
import ../rules/territories { Territory }
import ../rules/trail { Leg, Trail, legs_of }
import ./badges
import ./bubbles { Bubble, distance_to_box }
import ./threads

const scale: F32 = 1.25

// How far a bubble keeps from the middle of its bird, of a badge and of the thread, in map units.
const bird_room: F32 = 3.2
const badge_room: F32 = 3
const thread_room: F32 = 1

// Where its center may be from its bird. The nearest places come first, and of those the ones that
// are most nearly above or below.
const offsets: List<Vec2> = List
  .filled_by(41 * 29, k => vec2(F32(k % 41 - 20), F32(k / 41 - 14)) * 2)
  .filter(offset => distance_to_box(offset, scale) > bird_room)
  .sorted_by(offset => distance_to_box(offset, scale) + offset.length() / 4)

// It goes no further than these for the sake of a phrase that isn't being traced.
const near_offsets: List<Vec2> = offsets.filter(offset => distance_to_box(offset, scale) < 12)

// `traced` is the path of a phrase that it sings, or that it once practiced.
pub fn bubble_of(
  adult: Adult,
  home: Territory,
  traced: Trail?,
  perches: [Vec2],
  today: Day,
) -> Bubble {
  var usual = Bubble.of(adult.song, perches[home], scale, today)
  trail = traced else return usual
  if adult.song.phrase(trail.part).syllables == trail.phrase.syllables {
    usual.highlight(trail.part)
  }

  path = path_of(trail.legs, perches)
  sung = Part.all.map(part => path_of(legs_of(adult.song.phrase(part), adult.journey), perches))

  // Where it's clear of all three phrases' paths, it can stay still while they're touched in turn.
  moved_clear(usual, near_offsets, [path] + sung)
    else moved_clear(usual, offsets, [path])
    else moved_clear(usual, offsets, [Path { ..path, thread: [] }])
    else panic("two badges can't fill so much of the map")
}

fn moved_clear(usual: Bubble, choices: [Vec2], paths: [Path]) -> Bubble? {
  if paths.all(path => path.is_clear_of(usual)) { return usual }
  for offset in choices {
    moved = usual.moved_to(usual.bird + offset)
    if is_in_plain_view(moved) and paths.all(path => path.is_clear_of(moved)) { return moved }
  }

  none
}

// The map's bottom corners have the past's label and the zoom buttons over them.
fn is_in_plain_view(bubble: Bubble) -> Bool {
  bubble.is_on_the_map() and (bubble.center.y < 124 or 45 < bubble.center.x < 154)
}

// The middles of a trace's badges, and places close together along its thread.
data Path { badges: List<Vec2>, thread: List<Vec2> }

fn path_of(legs: [Leg], perches: [Vec2]) -> Path {
  Path {
    badges: legs.flat_map(leg => badges.at_start_of(leg, perches)).map(badge => badge.glyph.center),
    thread: threads.along(legs, perches).flat_map(it => [it.from, it.from.mix(it.to, 0.5)]),
  }
}

fn Path.is_clear_of(self, bubble: Bubble) -> Bool {
  @badges.all(place => bubble.distance_to(place) >= badge_room)
    and @thread.all(place => bubble.distance_to(place) >= thread_room)
}
