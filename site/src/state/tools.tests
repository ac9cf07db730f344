import shading { vec2 }
import test_tabs { css, wait }
import ../draw/hedges
import ../draw/traffic
import ../looking { canvas, color_at, develop, difference, drag_through, is_leafy, open_paused }
import ../map/landscape { Landscape }
import ../map/lens { Lens }
import ../map/opening

with test_tabs

// The middles of the darker bushes, which are never in flower.
fn bush_centers(landscape: Landscape) -> List<Vec2> {
  hedges.bushes(landscape.hedges).filter(bush => bush.vigor < 0.3).map(bush => bush.center)
}

test "a drag plants a hedge or lays a road, and a gap removes part of each" {
  set_time_limit(10m)
  (top, bottom) = (vec2(40, 72), vec2(40, 120))
  var planted = Landscape()
  planted.plant_hedge(top, bottom)
  bushes = bush_centers(planted)
  (first_bush, last_bush) = (bushes[0], bushes[bushes.size - 1])
  road = [vec2(24, 30.5), vec2(50, 30.5)]

  tab = open_paused()
  tab.click("Hedge")
  drag_through(tab, [top, bottom])
  tab.click("Road")
  drag_through(tab, [vec2(20, 30), vec2(56, 30)])
  tab.click("Gap")
  drag_through(tab, [first_bush])
  drag_through(tab, [vec2(24, 25), vec2(24, 35)])
  develop(tab)
  expect [first_bush, last_bush].map(bush => is_leafy(color_at(tab, bush))) == [false, true]
  expect road.map(place => difference(color_at(tab, place), traffic.tarmac) < 5) == [false, true]

  tab.click("Clear the land")
  develop(tab)
  expect not is_leafy(color_at(tab, last_bush))
  expect difference(color_at(tab, road[1]), traffic.tarmac) > 40
}

test "the years pass at the chosen pace, and a new flock starts from the first" {
  set_time_limit(10m)
  tab = open_paused()
  tab.set_frame_rate(5)
  wait(11s)
  expect tab.texts(css(".year")) == ["Year 61"]
  tab.click("Play")
  wait(11s)
  expect tab.texts(css(".year")) == ["Year 62"]
  tab.click("Faster")
  wait(2s)
  expect tab.texts(css(".year")) == ["Year 66"]
  tab.click("New flock")
  expect tab.texts(css(".year")) == ["Year 1"]
}

test "the map can be zoomed and dragged" {
  set_time_limit(10m)
  tab = open_paused()
  box = tab.bounding_box(canvas)
  tab.click("Zoom in")
  tab.point_at(canvas, 300, 300)
  tab.pointer_down()
  tab.point_at(canvas, 400, 360)
  tab.pointer_up()
  develop(tab)

  var expected = Lens { width: box.width, height: box.height }
  expected.follow(Motion { x: box.width / 2, y: box.height / 2, dx: 0, dy: 0, scale: 2 })
  expected.follow(Motion { x: 400, y: 360, dx: 100, dy: 60 })
  in_view = bush_centers(opening.landscape())
    .map(bush => expected.to_screen(bush))
    .filter(((x, y)) => 0 < x < box.width - 100 and 0 < y < box.height)
  expect in_view.size > 10 and in_view[..10].all(((x, y)) => is_leafy(tab.color_at(canvas, x, y)))
}
