import ./land { Land }
import ./world { World, run }

test "a census counts each territory once, under the song that's sung there" {
  var world = World(1, Land {})
  run(edit world, 2000)
  dialects = Census.of(world.flock, 21).dialects
  expect dialects.flat_map(dialect => dialect.singers).sorted() == territories.all()
  expect Set.of(dialects.map(dialect => dialect.tune)).size == dialects.size
  for at, dialect in dialects {
    expect dialect.singers.all(singer => world.flock.owners[singer].song.tune() == dialect.tune)
    expect at == 0 or dialects[at - 1].singers.size >= dialect.singers.size
  }
}

test "the world takes a census as each year begins" {
  set_time_limit(2m)
  var world = World(1, Land {})
  expect world.census.year == 1
  run(edit world, 6500)
  taken = Census.of(world.flock, 66)
  run(edit world, 99)
  expect world.census == taken
}

test "a listed song can still be traced once it has passed to birds that the census didn't count" {
  var world = World(3, Land {}), handed_on = 0
  for _ in 0..500 {
    world.step()
    for dialect in world.census.dialects[..6] {
      singers = territories.all().filter(it => world.flock.owners[it].song.tune() == dialect.tune)
      if singers.is_empty() or singers.any(it => dialect.singers.has(it)) { continue }
      expect dialect.newest_singer(world.flock) is some(found) and singers.has(found)
      handed_on += 1
    }
  }

  expect handed_on > 0
}
