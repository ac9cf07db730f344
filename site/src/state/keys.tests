import shading { Vec2, vec2 }
import test_tabs { BrowserTab, css, open_tab, wait }
import ../draw/birds
import ../draw/hedges
import ../draw/palette
import ../map/atlas
import ../map/landscape { Landscape }
import ../map/lens { Lens }
import ../map/opening { holly, larch, near_holly, opening_time }
import ../testing/acting { click_in_place, drag_through, point_at, press_often }
import ../testing/looking { color_at, develop, difference, is_leafy, is_paved }
import ../testing/page { canvas, first_listed_phrase, on_screen, open_paused }
import ../testing/reading { diary_lines, lessons_shown, tool_in_hand }

with test_tabs

test "keys choose a tool, pause, and put a trace away" {
  set_time_limit(10m)
  tab = open_tab("/")
  tab.press("r")
  expect tool_in_hand(tab) == ["Road"]
  expect tab.texts(css(".hint")) == [Tool.road.hint]

  tab.press("p")
  expect tab.attribute("Pause", "aria-pressed") == "true"
  tab.press("p")
  expect tab.attribute("Play", "aria-pressed") == "true"

  tab.click(first_listed_phrase)
  expect tab.count(css(".story")) == 1
  tab.press("escape")
  expect tab.count(css(".story")) == 0
}

test "a bird on the map can be touched with the keyboard" {
  set_time_limit(10m)
  tab = open_paused()
  tab.press_in(canvas, "right")
  tab.press("enter")
  expect tab.count(css(".bird")) == 1
}

// The marker begins in the middle of the map, and an arrow moves it by two units.
const middle: Vec2 = vec2(90, 69)

// Goes across and then down, as near to a place as the steps allow, and returns where it got to.
fn steer(tab: BrowserTab, from: Vec2, to: Vec2, held: Str = "") -> Vec2 {
  steps = ((to - from) / 2).map(it => it.round())
  for _ in 0..steps.x.abs().to_int_clamped() {
    tab.press_in(canvas, held + if steps.x < 0 { "left" } else { "right" })
  }

  for _ in 0..steps.y.abs().to_int_clamped() {
    tab.press_in(canvas, held + if steps.y < 0 { "up" } else { "down" })
  }

  from + steps * 2
}

test "the keyboard alone can plant a hedge, lay a road, and cut a gap in each" {
  set_time_limit(10m)
  (top, bottom) = (vec2(100, 75), vec2(100, 105))
  (start, end) = (vec2(94, 41), vec2(74, 41))
  var planted = Landscape()
  planted.plant_hedge(top, bottom)
  bushes = hedges.bushes(planted.hedges).filter(bush => bush.vigor < 0.3).map(bush => bush.center)
  (first_bush, last_bush) = (bushes[0], bushes[bushes.size - 1])

  tab = open_paused()
  tab.press("r")
  var at = steer(tab, steer(tab, middle, start), end, held: "shift+")
  tab.press("g")
  at = steer(tab, steer(tab, at, vec2(90, 47)), vec2(90, 35), held: "shift+")
  tab.press("h")
  at = steer(tab, steer(tab, at, top), bottom, held: "shift+")
  tab.press("g")
  _ = steer(tab, at, first_bush)
  tab.press("enter")
  develop(tab)

  expect [first_bush, last_bush].map(bush => is_leafy(color_at(tab, bush))) == [false, true]
  expect [vec2(90, 41), vec2(79, 41), vec2(94, 55)].map(place => is_paved(tab, place))
    == [false, true, false]
}

test "the keyboard alone can follow a young bird or an owner, and teach" {
  set_time_limit(10m)
  (world, perches) = (opening.world(), opening.landscape().perches)
  (pupil, spot) = world.youngsters
      .filter(bird => bird.stage == :practicing)
      .map(bird => (bird, birds.youngster(bird, perches, opening_time).at))
      .min_by(((_, place)) => (place - middle).length())
    else panic("none is practicing")

  tab = open_paused()
  at = steer(tab, middle, spot)
  tab.press("t")
  tab.press("enter")
  expect tab.texts(css("h2 small")) == ["ring {pupil.ring}"]
  expect tab.texts(css(".heard span"))[0] == "from you"

  tab.press("escape")
  tab.press("enter")
  expect tab.texts(css("h2 small")) == ["ring {pupil.ring}"]

  _ = steer(tab, at, atlas.home(85))
  tab.press("enter")
  expect tab.texts(css("h2 small")) == ["ring {world.flock.owners[85].ring}"]
}

test "Enter teaches at the marker, and a click at the mouse, though that hasn't moved since" {
  set_time_limit(10m)
  by_keys = each(true, false)
  tab = open_paused()
  tab.press("t")
  tab.focus(canvas)
  point_at(tab, near_holly)
  press_often(tab, "left", 13)
  press_often(tab, "down", 4)
  if by_keys { tab.press("enter") } else { click_in_place(tab) }
  pupil = if by_keys { larch } else { holly }
  expect tab.texts(css("h2")) == [pupil.title]
    and lessons_shown(tab) == ["Trace the opening tro-wa"]
}

fn is_marked_at(tab: BrowserTab, pixel: (F64, F64)) -> Bool {
  difference(tab.color_at(canvas, pixel.0, pixel.1), palette.crimson) < 25
}

// Whether the keyboard's marker is in the middle of the canvas's height, this far from its left.
fn is_marked(tab: BrowserTab, x: F64) -> Bool {
  is_marked_at(tab, (x, tab.bounding_box(canvas).height / 2))
}

test "the marker stays in view on a zoomed map, and goes when the mouse takes over" {
  set_time_limit(10m)
  tab = open_paused()
  tab.press_in(canvas, "+")
  _ = steer(tab, middle, vec2(10, 69))
  develop(tab)
  expect is_marked(tab, 40)

  point_at(tab, vec2(150, 30))
  develop(tab)
  expect not is_marked(tab, 40)
}

test "the mouse leaves the marker alone from when Shift is pressed for a drag until it's let go" {
  set_time_limit(10m)
  tab = open_paused()
  tab.press("r")
  at = steer(tab, middle, vec2(30, 69))
  tab.key_down("shift")
  point_at(tab, vec2(50, 110))
  tab.press("left")
  tab.key_up("shift")
  develop(tab)
  expect is_marked_at(tab, on_screen(tab, at - vec2(2, 0)))

  point_at(tab, vec2(50, 112))
  develop(tab)
  expect not is_marked_at(tab, on_screen(tab, at - vec2(2, 0)))
}

const on_a_hedge: Vec2 = vec2(30, 61)

// Zooms all the way out, and looks at the bush that's nearest, of those that the marker can't hide.
fn is_hedge_whole(tab: BrowserTab) -> Bool {
  bush = hedges.bushes(opening.landscape().hedges)
      .filter(it => it.vigor < 0.3 and (it.center - on_a_hedge).length() > 2)
      .min_by(it => (it.center - on_a_hedge).length())
    else panic("there's no hedge")
  tab.press("0")
  develop(tab)
  is_leafy(color_at(tab, bush.center))
}

test "zooming by a key keeps the marker in view, and Enter then cuts the hedge that it's on" {
  set_time_limit(10m)
  tab = open_paused()
  tab.click("Gap")
  expect steer(tab, middle, on_a_hedge) == on_a_hedge
  tab.press("+")
  tab.press("+")
  develop(tab)
  expect tab.is_enabled("Zoom out") and is_marked_at(tab, on_screen(tab, on_a_hedge))
  tab.press("enter")
  expect not is_hedge_whole(tab)
}

// The wheel turns over the middle of the canvas, so a mouse that's already there doesn't move.
fn open_with_the_mouse_at_rest() -> BrowserTab {
  tab = open_paused()
  tab.hover(canvas)
  tab
}

test "once the wheel has taken the marker out of view, Enter only brings it back" {
  set_time_limit(10m)
  tab = open_with_the_mouse_at_rest()
  tab.press("g")
  _ = steer(tab, middle, on_a_hedge)
  tab.scroll_by(canvas, 0, -100)
  tab.scroll_by(canvas, 0, -100)
  tab.press("enter")
  develop(tab)

  // It comes back at the left edge, as far above the middle as the zoom has put it.
  above = on_screen(tab, on_a_hedge).1
  expect List.filled_by(6, k => above - F64(k) * 8).any(y => is_marked_at(tab, (40, y)))
  expect is_hedge_whole(tab)
  tab.press("enter")
  expect not is_hedge_whole(tab)
}

// With Listen in hand, this is the ring of the owner that Enter touches, if it touches any.
fn touched_by(tab: BrowserTab, key: Str) -> List<Text> {
  tab.press_in(canvas, key)
  rings = tab.texts(css("h2 small"))
  tab.press("escape")
  rings
}

test "however keys and buttons zoom, and wherever the marker is, Enter touches its place at once" {
  set_time_limit(10m)
  tab = open_paused()
  var at = middle
  for territory in [17, 206] {
    at = steer(tab, at, atlas.home(territory))
    owner = touched_by(tab, "enter")
    expect owner.size == 1
    for zoom in ["+", "Zoom in", "+", "-", "0", "Zoom in", "Zoom in", "Zoom out", "Show all"] {
      if zoom.size == 1 { tab.press(zoom) } else { tab.press_in(zoom, "enter") }
      expect touched_by(tab, "enter") == owner
    }
  }
}

test "whatever else hides the marker, the first Enter or Space touches nothing, and the next does" {
  set_time_limit(10m)
  tab = open_with_the_mouse_at_rest()
  _ = steer(tab, middle, vec2(146, 115))
  owner = touched_by(tab, "enter")
  expect owner.size == 1

  // The wheel's first turn leaves the marker under the zoom buttons, and its second off the canvas.
  for key in ["enter", "space"] {
    tab.scroll_by(canvas, 0, -100)
    expect [touched_by(tab, key), touched_by(tab, key)] == [[], owner]
  }

  tab.resize(800, 400)
  wait(50ms)
  expect [touched_by(tab, "enter"), touched_by(tab, "enter")] == [[], owner]
}

test "the keys' help makes way for the marker, and a place under a zoom button is out of view" {
  set_time_limit(10m)
  tab = open_paused()
  at = steer(tab, middle, vec2(90, 15))
  expect tab.is_visible(css(".key-help"))
  _ = steer(tab, at, vec2(90, 7))
  expect not tab.is_visible(css(".key-help"))

  map = tab.bounding_box(canvas)
  lens = Lens { width: map.width, height: map.height }
  for button in ["Zoom in", "Zoom out", "Show all"] {
    box = tab.bounding_box(button)
    expect not lens.shows(lens.to_map(box.x + 1, box.y + 1))
  }
}

test "Enter does nothing under the zoom buttons, and works again once the marker is above them" {
  set_time_limit(10m)
  tab = open_paused()
  tab.press("t")
  tab.focus(canvas)
  press_often(tab, "right", 45)
  press_often(tab, "down", 35)
  press_often(tab, "enter", 2)
  expect tab.count(css(".toast")) == 0 and diary_lines(tab).is_empty()

  press_often(tab, "up", 5)
  tab.press("enter")
  expect tab.is_visible("Only a young bird can learn, and there's none in earshot just now.")
}

test "a drag draws only where it goes, when keys, a mouse and a finger take turns" {
  set_time_limit(10m)
  tab = open_paused()
  tab.click("Road")
  _ = steer(tab, steer(tab, middle, vec2(90, 49)), vec2(80, 49), held: "shift+")
  drag_through(tab, [vec2(80, 115), vec2(80, 125)])
  develop(tab)

  // The second road runs along a hedge, which hides all but its ends.
  expect [vec2(85, 49), vec2(80, 115), vec2(80, 90)].map(place => is_paved(tab, place))
    == [true, true, false]

  // The marker sets off from where the mouse was left. A finger doesn't hover before it drags.
  _ = steer(tab, vec2(80, 125), vec2(70, 125), held: "shift+")
  (x, y) = on_screen(tab, vec2(30, 125))
  tab.finger_down(canvas, x, y)
  tab.finger_move(canvas, x + 50, y)
  tab.finger_up()
  develop(tab)
  expect [vec2(74, 125), vec2(35, 125), vec2(55, 125)].map(place => is_paved(tab, place))
    == [true, true, false]
}
