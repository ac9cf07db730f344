import shading { vec2, white }
import test_tabs { wait }
import ../draw/badges
import ../draw/palette
import ../draw/threads
import ../looking { color_at, develop, difference, drag_through, is_painted, open_paused, point_at }
import ../map/opening
import ../rules/territories
import ../rules/trail { Trail }

with test_tabs

test "touching a phrase in a bubble draws its path, and fades the places where it isn't sung" {
  set_time_limit(10m)
  (world, perches) = (opening.world(), opening.landscape().perches)
  (singer, owner) = (163, world.flock.owners[163])
  trail = Trail.of(owner.song.phrase(:ending), :ending, owner.journey, world.flock)
  bubble = Bubble.of(owner.song, perches[singer], 1.05, world.today)

  tab = open_paused()
  tab.set_frame_rate(10)
  point_at(tab, perches[singer])
  drag_through(tab, [bubble.center + vec2(5.5, 0)])
  point_at(tab, vec2(1, 1))
  wait(2s)
  tab.set_frame_rate(60)
  wait(100ms)
  develop(tab)

  // Birds and beads hide some of the thread.
  thread = threads.strokes(trail, perches, 2)
    .filter(it => it.color.rgb() == palette.crimson and it.radius > 0.4)
  seen = thread[..18].map(it => color_at(tab, it.from))
  expect seen.count(color => difference(color, palette.crimson) < 25) >= 6

  branches = threads.strokes(trail, perches, 2)
    .filter(it => it.color.rgb() == white and 0.2 < it.radius < 0.5)
    .filter(it => thread.all(piece => (piece.from - it.from).length() > 4))
  expect branches[..12].count(it => difference(color_at(tab, it.from), white) < 25) >= 4

  for badge in badges.along(trail, perches) {
    expect difference(color_at(tab, badge.glyph.center + vec2(-0.4, 0.4)), badge.glyph.color) < 30
  }

  for territory in 0..territories.count by 15 {
    if trail.singers.has(territory) { continue }
    expect difference(color_at(tab, atlas.home(territory) + vec2(0, -2.4)), palette.paper) < 40
  }

  // A touch on the sea puts the trace away.
  drag_through(tab, [vec2(1, 1)])
  develop(tab)
  expect is_painted(
    color_at(tab, atlas.home(39) + vec2(0, -2.4)),
    palette.wash(world.flock.owners[39].song.tune()),
  )
}
