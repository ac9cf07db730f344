import ./land { Land }
import ./world { World }

test "a census counts each territory once, under the song that's sung there" {
  var world = World(1, Land {})
  world.run(2000)
  dialects = Census.of(world.flock, 21).dialects
  expect dialects.flat_map(dialect => dialect.singers).sorted() == territories.all()
  expect Set.of(dialects.map(dialect => dialect.tune)).size == dialects.size
  for at, dialect in dialects {
    expect dialect.singers.all(singer => world.flock.owners[singer].song.tune() == dialect.tune)
    expect at == 0 or dialects[at - 1].singers.size >= dialect.singers.size
  }
}

test "the world keeps its last sixty censuses" {
  set_time_limit(2m)
  var world = World(1, Land {})
  expect world.censuses.map(census => census.year) == [1]
  world.run(6550)
  expect world.censuses.map(census => census.year) == List.filled_by(60, k => k + 7)
}
