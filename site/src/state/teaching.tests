import shading { vec2 }
import test_tabs { css, wait }
import ../looking { drag_through, open_paused }
import ../map/atlas
import ../map/opening

with test_tabs

test "a composed phrase is taught to a young bird, who settles with it and passes it on" {
  set_time_limit(10m)
  tab = open_paused()
  tab.click("Teach")
  for choice in [
    "First shape: buzz",
    "First pitch: pink",
    "Second shape: slur",
    "Second pitch: violet",
    "ending",
  ] {
    tab.click(choice)
  }

  expect tab.texts(css(".spelling")) == ["zee-soo"]
  drag_through(tab, [vec2(40, 95)])
  name = tab.texts(css("h2"))[0].cut(' ').0
  expect tab.texts(css(".story p")) == ["You taught “zee-soo” to {name}."]
  expect tab.texts(css(".reach")) == ["No adult sings this ending just now."]

  tab.set_frame_rate(5)
  tab.click("Faster")
  wait(5s)
  expect tab.texts(css(".spelling"))[0].ends_with(" zee-soo")
  expect tab.texts(css(".reach"))[0].words().list()[5].to_int() is some(singers) and singers > 10
}

// A place that's just over a bird's eastern border, and the middle of that border.
fn east_of(bird: Youngster) -> (Vec2, Vec2) {
  corners = atlas.outline(bird.place())
  border = corners[0].mix(corners[1], 0.5)
  (border + vec2(1, 0), border)
}

test "a young bird that's just across a hedge isn't taught, until a gap is cut" {
  set_time_limit(10m)
  chicks = opening.world().youngsters
  pupil = chicks.first_where(bird => {
    (touch, _) = east_of(bird)
    bird.stage == :practicing
      and 40 < touch.x < 140
      and chicks.count(other => (atlas.home(other.place()) - touch).length() < 12) == 1
  }) else panic("no young bird is by itself")

  (touch, border) = east_of(pupil)

  tab = open_paused()
  tab.click("Clear the land")
  tab.click("Hedge")
  drag_through(tab, [vec2(border.x, 1), vec2(border.x, 137)])
  tab.click("Teach")
  drag_through(tab, [touch])
  heading = tab.texts(css("h2 small"))
  taught =
    chicks.first_where(bird => heading == ["ring {bird.ring}"]) else panic("nobody was taught")
  expect atlas.home(taught.place()).x > border.x

  tab.click("Gap")
  drag_through(tab, [border])
  tab.click("Teach")
  drag_through(tab, [touch])
  expect tab.texts(css("h2 small")) == ["ring {pupil.ring}"]
}

test "a touch with no young bird in earshot teaches nobody, and says why" {
  set_time_limit(10m)
  tab = open_paused()
  tab.click("New flock")
  tab.click("Teach")
  drag_through(tab, [vec2(40, 95)])
  expect tab.is_visible("Only a young bird can learn, and there's none in earshot just now.")
  expect tab.is_visible("Compose a phrase")
}
