import shading { vec2 }
import test_tabs { open_tab, wait }
import ./draw/palette
import ./looking { color_at, develop, difference, is_painted, open_map }
import ./map/atlas
import ./map/opening

with test_tabs

test "each territory is painted in the color of its owner's song" {
  set_time_limit(120s)
  tab = open_map()
  develop(tab)
  world = opening.world()
  for territory in 0..world.flock.owners.size by 13 {
    // A territory that has just changed hands is still being repainted.
    if world.farewells.any(farewell => farewell.territory == territory) { continue }
    wash = palette.wash(world.flock.owners[territory].song.tune())
    seen = color_at(tab, atlas.home(territory) + vec2(0, 2.2))
    expect is_painted(seen, wash)
  }

  expect difference(color_at(tab, vec2(1, 1)), palette.paper) < 3
}

test "a browser with no GPU is told so" {
  tab = open_tab("/")
  wait(100ms)
  expect tab.is_visible("This map needs a browser that has WebGPU.")
}
