import shading { vec2 }
import test_tabs { css, wait }
import ../looking { drag_through, open_paused }

with test_tabs

test "a composed phrase is taught to a young bird, who settles with it and passes it on" {
  set_time_limit(10m)
  tab = open_paused()
  tab.click("Teach")
  for choice in [
    "First shape: buzz",
    "First pitch: pink",
    "Second shape: slur",
    "Second pitch: violet",
    "ending",
  ] {
    tab.click(choice)
  }

  expect tab.texts(css(".spelling")) == ["zee-soo"]
  drag_through(tab, [vec2(40, 95)])
  name = tab.texts(css("h2"))[0].cut(' ').0
  expect tab.texts(css(".story p")) == ["You taught “zee-soo” to {name}."]
  expect tab.texts(css(".reach")) == ["No adult sings this ending just now."]

  tab.set_frame_rate(5)
  tab.click("Faster")
  wait(5s)
  expect tab.texts(css(".spelling"))[0].ends_with(" zee-soo")
  expect tab.texts(css(".reach"))[0].words().list()[5].to_int() is some(singers) and singers > 10
}

test "a touch with no young bird in earshot teaches nobody, and says why" {
  set_time_limit(10m)
  tab = open_paused()
  tab.click("New flock")
  tab.click("Teach")
  drag_through(tab, [vec2(40, 95)])
  expect tab.is_visible("Only a young bird can learn, and there's none in earshot just now.")
  expect tab.is_visible("Compose a phrase")
}
