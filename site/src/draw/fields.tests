import ../map/opening { holly, opening_time }
import ../rules/credit { singers_by_lesson }
import ../rules/land { Land }
import ../rules/songbook { syllables_spelled }
import ../rules/territories { Border }
import ../rules/world { run_to }
import ./easel { is_about, painted_at }

// How wide the strip of bare paper is across the middle of a border. The paint's edge wavers, and
// that stretches the strip here and there.
fn bare_width(painted: [Field], border: Border) -> F32 {
  (start, end) = atlas.ends_of(border)
  across = (end - start).normalize_or_zero().perpendicular()
  both = [painted[border.first], painted[border.second]]
  line = List.filled_by(121, k => start.mix(end, 0.5) + across * (F32(k) - 60) * 0.02)
  F32(line.count(place => is_about(painted_at(both, place), paper))) * 0.02
}

test "a pale border marks every change of song, and no other border" {
  set_time_limit(2m)
  var world = opening.world()

  // A change in a low note shows even where the birds can't hear it.
  world.set_land(Land { noisy: Set.of(territories.all()) })
  painted = all(world, opening_time, none)
  tunes = world.flock.owners.map(owner => owner.song.tune())
  changes = territories.all_borders().filter(it => tunes[it.first] != tunes[it.second])
  rest = territories.all_borders().filter(it => tunes[it.first] == tunes[it.second])
  expect changes.size > 100 and rest.size > 100
  for border in changes { expect 0.12 < bare_width(painted, border) < 0.8 }
  for border in rest { expect bare_width(painted, border) < 0.1 }
}

test "just the noisy territories are hatched" {
  set_time_limit(2m)
  world = opening.world()
  painted = all(world, opening_time, none)
  expect world.land.noisy.size > 10
  for territory in territories.all() {
    // Paint varies smoothly, and a line of hatching has sharp edges.
    column = List.filled_by(40, k => {
      painted_at([painted[territory]], atlas.home(territory) + vec2(0, F32(k) * 0.04 - 0.8)).g
    })

    sharpest = List.filled_by(39, k => (column[k + 1] - column[k]).abs()).max() else 0
    expect (sharpest > 0.05) == world.land.noisy.has(territory)

    // To be plain, its lines are under half as bright as the paint between them.
    is_plain = (column.min() else 0) * 2 < (column.max() else 0)
    expect is_plain == world.land.noisy.has(territory)
  }
}

test "a lesson's singers are gilded, solidly or in stripes, and no other territory is" {
  set_time_limit(2m)
  var world = opening.world()
  _ = world.teach(holly.ring, :opening, syllables_spelled("tro-wa"))
  for (year, whole, in_part) in [(61, 0, 0), (62, 1, 0), (69, 32, 0), (72, 40, 3), (112, 0, 44)] {
    run_to(edit world, year)
    lit = singers_by_lesson(world.flock).values().first() else Singers {}
    painted = all(world, Time { day: F64(world.today), seconds: 0 }, none, lit: lit)
    golden = painted.map(field => {
      List
        .filled_by(20, k => painted_at([field], field.home + vec2(1, 1) * (F32(k) * 0.075 - 0.75)))
        .count(seen => is_about(seen, gold))
    })

    expect territories.all().filter(it => golden[it] == 20) == lit.whole.keys()
    expect territories.all().filter(it => 0 < golden[it] < 20) == lit.in_part.keys()
    expect (lit.whole.size, lit.in_part.size) == (whole, in_part)
  }
}
