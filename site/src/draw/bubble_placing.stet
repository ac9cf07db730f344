// Where to put the bubble of the adult that the viewer is following. While a phrase is traced, it
// moves out of the way of the badges and the red thread.
import shading { Vec2, vec2 }
import ../map/lens
import ../rules/calendar { Day }
import ../rules/flock { Adult }
import ../rules/song { Part }
import ../rules/territories { Territory }
import ../rules/trail { Leg, Trail, legs_of }
import ./badges
import ./bubbles { Bubble, distance_to_box, singer_scale }
import ./threads

// How far a bubble keeps from the middle of its bird, of a badge and of the thread, in map units.
const bird_room: F32 = 3.2
const badge_room: F32 = 3
const thread_room: F32 = 1

// The places that it tries are a grid around its bird. A step is about a syllable's width, so finer
// ones would be slower for little gain. The grid reaches four territories to each side and three up
// and down, beyond which it would be hard to see whose bubble it was.
const grid_step: F32 = 2
const steps_sideways = 20
const steps_upward = 14

// Where its center may be from its bird. The nearest places come first, and of those the ones that
// are most nearly above or below.
const offsets: List<Vec2> = grid()
  .filter(offset => gap_at(offset) > bird_room)
  .sorted_by(offset => gap_at(offset) + offset.length() / 4)

// It goes no further than about one territory for the sake of a phrase that isn't being traced.
const near_offsets: List<Vec2> = offsets.filter(offset => gap_at(offset) < 12)

fn grid() -> List<Vec2> {
  var points = List<Vec2>()
  for down in -steps_upward..=steps_upward {
    for across in -steps_sideways..=steps_sideways {
      points.push(vec2(F32(across), F32(down)) * grid_step)
    }
  }

  points
}

// How far a bubble at this offset is from its bird.
fn gap_at(offset: Vec2) -> F32 { distance_to_box(offset, singer_scale) }

// `traced` is the path of a phrase that it sings, or that it once practiced.
pub fn for_singer(
  adult: Adult,
  home: Territory,
  traced: Trail?,
  perches: [Vec2],
  today: Day,
) -> Bubble {
  var usual = Bubble.of(adult.song, perches[home], singer_scale, today)
  trail = traced else return usual
  if adult.song.phrase(trail.part).syllables == trail.phrase.syllables {
    usual.highlight(trail.part)
  }

  path = path_of(trail.legs, perches)
  sung = Part.all.map(part => path_of(legs_of(adult.song.phrase(part), adult.journey), perches))

  // Where it's clear of all three phrases' paths, it can stay still while they're touched in turn.
  if moved_clear(usual, near_offsets, [path] + sung) is some(steady) { return steady }

  // Otherwise it's worth going further to leave the traced path in view.
  if moved_clear(usual, offsets, [path]) is some(clear) { return clear }

  // A thread may wind through every place in reach, but where it began is never hidden.
  moved_clear(usual, offsets, [Path { ..path, thread: [] }])
    else panic("two badges can't fill so much of the map")
}

fn moved_clear(usual: Bubble, choices: [Vec2], paths: [Path]) -> Bubble? {
  if paths.all(path => path.is_clear_of(usual)) { return usual }
  for offset in choices {
    moved = usual.moved_to(usual.bird + offset)
    if is_in_plain_view(moved) and paths.all(path => path.is_clear_of(moved)) { return moved }
  }

  none
}

// Half of the bubble's box, in whole map units as the covered corners are.
const half_box: Vec2 = (bubbles.half_size * singer_scale).map(it => it.round())

// It's above the past's label and the zoom buttons, or between them.
fn is_in_plain_view(bubble: Bubble) -> Bool {
  is_above = bubble.center.y < lens.covered_below - half_box.y
  is_between = lens.label_right + half_box.x < bubble.center.x < lens.buttons_left - half_box.x
  bubble.is_on_the_map() and (is_above or is_between)
}

// The middles of a trace's badges, and places close together along its thread.
data Path { badges: List<Vec2>, thread: List<Vec2> }

fn path_of(legs: [Leg], perches: [Vec2]) -> Path {
  Path {
    badges: legs.flat_map(leg => badges.at_start_of(leg, perches)).map(badge => badge.glyph.center),
    thread: threads.along(legs, perches).flat_map(it => [it.from, it.from.mix(it.to, 0.5)]),
  }
}

fn Path.is_clear_of(self, bubble: Bubble) -> Bool {
  @badges.all(place => bubble.distance_to(place) >= badge_room)
    and @thread.all(place => bubble.distance_to(place) >= thread_room)
}
