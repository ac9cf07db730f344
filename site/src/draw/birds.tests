import ../map/geometry { lines_cross }
import ../map/landscape { Landscape }
import ../map/opening
import ../rules/world { run }

test "a young bird stands inside its own territory, even if a road has moved the perch" (
  from: (u8, u8),
  to: (u8, u8),
  ring: u16,
) {
  var landscape = Landscape()
  landscape.lay_road([
    vec2(F32(from.0), F32(from.1)) / 255 * atlas.size,
    vec2(F32(to.0), F32(to.1)) / 255 * atlas.size,
  ])
  for territory in territories.all() {
    bird = Youngster(ring + territory, territory, 0)
    at = youngster(bird, landscape.perches, Time { day: 10, seconds: 0 }).at
    corners = atlas.outline(territory)
    for k in 0..6 {
      expect (corners[(k + 1) % 6] - corners[k]).normalize_or_zero().cross(at - corners[k]) > 0.8
    }
  }
}

// The ground that a young bird passes over in its latest hop.
fn track_of(bird: Youngster, perches: [Vec2]) -> List<Vec2> {
  List.filled_by(flight_days * 4 + 1, k => {
    youngster(bird, perches, Time { day: F64(bird.turn_began) + F64(k) / 4, seconds: 0 }).at
  })
}

test "in the first five years on the opening land, no young bird flies through a hedge" {
  set_time_limit(2m)
  landscape = opening.landscape()
  hedges = landscape.hedges.keys().map(atlas.ends_of)
  var world = World(1, landscape.land())
  for _ in 0..50 {
    run(edit world, 10)
    for bird in world.youngsters.filter(it => it.from != it.place()) {
      track = track_of(bird, landscape.perches)
      for k in 1..track.size {
        expect not hedges.any(hedge => lines_cross(hedge, (track[k - 1], track[k])))
      }
    }
  }
}

test "a hop runs smoothly from one territory into the next, and over no other" (seed: u8) {
  set_time_limit(2m)
  landscape = opening.landscape()
  var world = World(seed, landscape.land())
  run(edit world, 60)
  hopping = world.youngsters.filter(bird => bird.from != bird.place())
  expect hopping.size > 10
  for bird in hopping {
    track = track_of(bird, landscape.perches)
    expect without_repeats(track.map(atlas.territory_at)) == [some(bird.from), some(bird.place())]
    for k in 1..track.size { expect (track[k] - track[k - 1]).length() < 1.5 }
  }
}

fn without_repeats(places: [Territory?]) -> List<Territory?> {
  var kept = List<Territory?>()
  for place in places {
    if kept.is_empty() or kept[kept.size - 1] != place { kept.push(place) }
  }

  kept
}

test "the first birds are full-grown and on their perches from the start" (seed: u8) {
  landscape = opening.landscape()
  world = World(seed, landscape.land())
  drawn = all(world, landscape.perches, Time { day: each(0.0, 3.5), seconds: 0 }, none)
  expect drawn.map(bird => bird.at) == landscape.perches
  expect drawn.all(bird => bird.size == adult_size)
}

test "a later owner still hops to its perch as it settles" {
  landscape = opening.landscape()
  var world = World(1, landscape.land())
  while world.farewells.is_empty() { world.step() }
  territory = world.farewells[0].territory
  (heir, perch) = (world.flock.owners[territory], landscape.perches[territory])
  is_perched = [0, flight_days].map(days => {
    owner(heir, territory, perch, Time { day: F64(world.today + days), seconds: 0 }).at == perch
  })

  expect is_perched == [false, true]
}
