// A traced phrase's path is a thread. It unwinds from where the phrase began, and then beads of
// light run along it. Finer threads branch off to every other bird that sings the same phrase.
import shading { Rgb, Vec2, fract, saturate, smoothstep, white }
import ../rules/territories { Territory }
import ../rules/trail { Leg, Trail }
import ./palette { crimson, gold }
import ./segments { Segment }

const pieces_per_bend = 6
const unwinding_seconds: F32 = 1.5

// The curve through one territory, from the border where a way comes in to the one where it goes
// out. At either end of the way, it reaches the perch.
data Bend { before: Territory, at: Territory, after: Territory }

fn bends_of(way: [Territory]) -> List<Bend> {
  List.filled_by(way.size, k => {
    Bend { before: way[max(k - 1, 0)], at: way[k], after: way[min(k + 1, way.size - 1)] }
  })
}

fn Bend.point(self, along: F32, perches: [Vec2]) -> Vec2 {
  middle = perches[@at]
  (entry, exit) = (middle.mix(perches[@before], 0.5), middle.mix(perches[@after], 0.5))
  entry.mix(middle, along).mix(middle.mix(exit, along), along)
}

fn Bend.segments(self, perches: [Vec2], radius: F32, color: Rgb) -> List<Segment> {
  List.filled_by(pieces_per_bend, k => Segment {
    from: @point(F32(k) / pieces_per_bend, perches),
    to: @point(F32(k + 1) / pieces_per_bend, perches),
    radius,
    color: color.opaque(),
  })
}

// The whole of the red thread.
pub fn along(legs: [Leg], perches: [Vec2]) -> List<Segment> {
  var thread = List<Segment>()
  for at, leg in legs {
    // Only one of the syllables came by the older leg, so it's thinner.
    radius: F32 = if at == legs.size - 1 { 0.5 } else { 0.26 }
    thread.append(bends_of(leg.way).flat_map(bend => bend.segments(perches, radius, crimson)))
  }

  thread
}

// `seconds` is how long ago the phrase was touched.
pub fn segments(trail: Trail, perches: [Vec2], seconds: F32) -> List<Segment> {
  var thread = along(trail.legs, perches)
  thread.truncate(
    (saturate(seconds / unwinding_seconds) * F32(thread.size)).to_int_clamped(0, thread.size)
  )
  casing = thread.map(it => Segment { ..it, radius: it.radius + 0.25, color: white.opaque() })
  branches(trail, perches, smoothstep(0, unwinding_seconds, seconds))
    + casing
    + thread
    + beads(thread, seconds)
}

// A branch is thicker where it leads to more birds, as a river is.
fn branches(trail: Trail, perches: [Vec2], growth: F32) -> List<Segment> {
  var flow = Map<Bend, Int>()
  for way in trail.branches {
    for bend in bends_of(way) { flow.get_or_insert(bend, 0) += 1 }
  }

  var found = List<Segment>()
  for bend, birds in flow {
    found.append(bend.segments(perches, (0.08 + F32(birds).sqrt() * 0.07) * growth, white))
  }

  found
}

fn beads(thread: [Segment], seconds: F32) -> List<Segment> {
  var found = List<Segment>()
  for first in 0..thread.size by 3 {
    along = fract(seconds * 2.2) * 3
    piece = thread.get(first + along.to_int_clamped(0, 2)) else break
    at = piece.from.mix(piece.to, fract(along))
    found.push(Segment { from: at, to: at, radius: piece.radius * 0.62, color: gold.opaque() })
  }

  found
}
