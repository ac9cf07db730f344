import ../map/opening
import ../rules/phrase { source_of }
import ../rules/song { Part }

fn is_at(place: Vec2, expected: Vec2) -> Bool { (place - expected).length() < 0.001 }

fn colored(all: [Segment], color: Rgb) -> List<Segment> {
  all.filter(it => it.color.rgb() == color)
}

// Where a way crosses each of its borders.
fn crossings(way: [Territory], perches: [Vec2]) -> List<Vec2> {
  List.filled_by(way.size - 1, k => (perches[way[k]] + perches[way[k + 1]]) / 2)
}

// Whether a place is within half a hop of one of the two perches of that hop.
fn is_along(way: [Territory], place: Vec2, perches: [Vec2]) -> Bool {
  for k in 0..way.size {
    (from, to) = (perches[way[max(k - 1, 0)]], perches[way[k]])
    nearer = min((place - from).length(), (place - to).length())
    if nearer < (to - from).length() / 2 + 0.001 { return true }
  }

  false
}

test "the red thread runs unbroken from where a phrase began, by each of its hops, to its singer" {
  set_time_limit(2m)
  (world, perches) = (opening.world(), opening.landscape().perches)
  var long_older_legs = 0
  for singer in 0..territories.count by 5 {
    (owner, part) = (world.flock.owners[singer], Part.all[singer % 3])
    sung = owner.song.phrase(part)
    trail = Trail.of(sung, part, owner.journey, world.flock)
    thread = colored(segments(trail, perches, 2), crimson)

    beginnings = [source_of(sung, 0).learning, source_of(sung, 1).learning].sorted_by(it => it.day)
    expect is_at(thread[0].from, perches[beginnings[0].place])
    expect thread.any(piece => is_at(piece.from, perches[beginnings[1].place]))
    expect is_at(thread[thread.size - 1].to, perches[singer])
    for k in 1..thread.size { expect is_at(thread[k].from, thread[k - 1].to) }

    var passed = 0
    for crossing in trail.legs.flat_map(leg => crossings(leg.way, perches)) {
      passed += 1
        + (thread[passed..].find_where(it => is_at(it.to, crossing)) else panic("it misses a hop"))
    }

    if trail.legs.size == 2 and trail.legs[0].way.size > 2 { long_older_legs += 1 }
  }

  expect long_older_legs > 3
}

test "the thread unwinds from its beginning, and white ones lead to every singer and no further" {
  set_time_limit(2m)
  (world, perches) = (opening.world(), opening.landscape().perches)
  owner = world.flock.owners[each(20, 163)]
  trail = Trail.of(owner.song.phrase(:ending), :ending, owner.journey, world.flock)
  (early, whole) = (segments(trail, perches, 0.7), segments(trail, perches, 2))
  (begun, thread) = (colored(early, crimson), colored(whole, crimson))
  expect 0 < begun.size < thread.size and begun == thread[..begun.size]

  pale = colored(whole, white).filter(it => it.radius > 0.1)
  expect trail.branches.size > 10
  for way in trail.branches {
    for place in crossings(way, perches) + [perches[way[way.size - 1]]] {
      expect pale.any(piece => is_at(piece.to, place))
    }
  }

  ways = trail.branches + trail.legs.map(leg => leg.way)
  expect whole.all(piece => ways.any(way => is_along(way, piece.to, perches)))
}
