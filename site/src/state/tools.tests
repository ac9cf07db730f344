import shading { vec2 }
import test_tabs { BrowserTab, css, open_tab, wait }
import extra/gestures { Motion }
import ../draw/hedges
import ../draw/palette
import ../draw/traffic
import ../map/landscape { Landscape }
import ../map/lens { Lens }
import ../map/opening
import ../testing/acting { clear_the_land, drag_through, press_often, start_a_new_flock }
import ../testing/looking {
  are_leafy, brightness_down_from, color_at, dark_bush_near, develop, difference, is_in_the_open,
  is_leafy, is_paved,
}
import ../testing/page { canvas, on_screen, open_paused }
import ../testing/reading { diary_lines }

with test_tabs

// The middles of the darker bushes, which are never in flower.
fn bush_centers(landscape: Landscape) -> List<Vec2> {
  hedges.bushes(landscape.hedges).filter(bush => bush.vigor < 0.3).map(bush => bush.center)
}

test "a drag plants a hedge or lays a road, and a gap removes part of each" {
  set_time_limit(10m)
  (top, bottom) = (vec2(40, 72), vec2(40, 120))
  var planted = Landscape()
  planted.plant_hedge(top, bottom)
  bushes = bush_centers(planted)
  (first_bush, last_bush) = (bushes[0], bushes[bushes.size - 1])
  (dug_up, kept) = (vec2(24, 30), vec2(50, 30))

  tab = open_paused()
  tab.click("Hedge")
  drag_through(tab, [top, bottom])
  tab.click("Road")
  drag_through(tab, [vec2(20, 30), vec2(56, 30)])
  tab.click("Gap")
  drag_through(tab, [first_bush])
  drag_through(tab, [vec2(24, 25), vec2(24, 35)])
  develop(tab)
  expect [first_bush, last_bush].map(bush => is_leafy(color_at(tab, bush))) == [false, true]
  expect [dug_up, kept].map(place => is_paved(tab, place)) == [false, true]

  // The hatching is drawn from what the birds are told, so it shows that they can hear the road.
  hatched = brightness_down_from(tab, vec2(47, 25))
  clear_the_land(tab)
  develop(tab)
  expect brightness_down_from(tab, vec2(47, 25)) > hatched + 10
  expect not is_leafy(color_at(tab, last_bush))
  expect not is_paved(tab, kept)
}

test "a tap lays no road and adds nothing to a hedge, but it can cut a gap and mend it" {
  set_time_limit(10m)
  tab = open_paused()
  for (tool, place) in [("Road", vec2(30, 100)), ("Hedge", vec2(30, 61))] {
    tab.click(tool)
    drag_through(tab, [place])
  }

  expect diary_lines(tab).is_empty() and tab.is_disabled("Undo")
  for tool in ["Gap", "Hedge"] {
    tab.click(tool)
    drag_through(tab, [vec2(30, 61)])
  }

  expect diary_lines(tab) == ["Year 61 | You planted hedges.", "Year 61 | You cut gaps."]
}

test "the years pass at the chosen pace, and a new flock starts from the first" {
  set_time_limit(10m)
  tab = open_paused()
  tab.set_frame_rate(5)
  wait(11s)
  expect tab.texts(css(".year")) == ["Year 61"]
  tab.click("Play")
  wait(11s)
  expect tab.texts(css(".year")) == ["Year 62"]
  tab.click("Faster")
  wait(2s)
  expect tab.texts(css(".year")) == ["Year 66"]
  start_a_new_flock(tab)
  expect tab.texts(css(".year")) == ["Year 1"]
}

test "the map can be zoomed and dragged" {
  set_time_limit(10m)
  tab = open_paused()
  box = tab.bounding_box(canvas)
  tab.click("Zoom in")
  tab.point_at(canvas, 300, 300)
  tab.pointer_down()
  tab.point_at(canvas, 400, 360)
  tab.pointer_up()
  develop(tab)

  var expected = Lens { width: box.width, height: box.height }
  expected.follow(Motion { x: box.width / 2, y: box.height / 2, dx: 0, dy: 0, scale: 2 })
  expected.follow(Motion { x: 400, y: 360, dx: 100, dy: 60 })
  world = opening.world()
  in_view = bush_centers(opening.landscape())
    .filter(bush => is_in_the_open(bush, world))
    .map(bush => expected.to_screen(bush))
    .filter(((x, y)) => 0 < x < box.width - 100 and 0 < y < box.height)
  expect in_view.size > 10 and in_view[..10].all(((x, y)) => is_leafy(tab.color_at(canvas, x, y)))
}

test "a zoom in the middle of a drag lays no more road, and one Undo takes what there is" {
  set_time_limit(10m)
  tab = open_paused()
  tab.click("Road")
  (x, y) = on_screen(tab, vec2(30, 110))
  tab.point_at(canvas, x, y)
  tab.pointer_down()
  tab.point_at(canvas, x + 20, y)
  press_often(tab, "+", 2)
  tab.point_at(canvas, x + 21, y)
  tab.pointer_up()
  expect tab.is_enabled("Zoom out")

  tab.press("0")
  expect are_leafy(tab, [dark_bush_near(vec2(76, 79), opening.landscape())]) == [true]
  expect [vec2(32, 110), vec2(39, 107), vec2(55, 95)].map(place => is_paved(tab, place))
    == [true, false, false]
  tab.click("Undo")
  expect diary_lines(tab).is_empty()
}

const changes_of_view: List<Text> = ["+", "-", "0", "+ + 0", "- +", "Zoom in", "Show all", "window"]

// None of these moves the mouse, but for the wheel.
fn change_view(tab: BrowserTab, how: Str) {
  match how {
    "wheel" => tab.scroll_by(canvas, 0, 100)
    "window" => {
      tab.resize(1100, 640)
      wait(50ms)
    }
    "Zoom in" | "Show all" => tab.press_in(how, "enter")
    else => for key in how.split(' ') { tab.press_in(canvas, key) }
  }
}

// Returns a pixel that's over open ground, but over a hedge once the whole map is shown.
fn zoom_in_afresh(tab: BrowserTab) -> (F64, F64) {
  tab.resize(1200, 720)
  wait(50ms)
  for key in ["0", "+"] { tab.press_in(canvas, key) }
  on_screen(tab, vec2(30, 61))
}

test "a drag that's too short to change the land doesn't, however the view changes during it" {
  set_time_limit(20m)
  by_finger = each(false, true)
  ways: List<Text> = if by_finger { ["wheel", "+"] } else { changes_of_view }
  tab = open_paused()
  for tool in ["Road", "Gap"] {
    tab.click(tool)
    for how in ways {
      (x, y) = zoom_in_afresh(tab)
      if by_finger {
        tab.finger_down(canvas, x - 14, y)
        tab.finger_move(canvas, x, y)
        change_view(tab, how)
        tab.finger_move(canvas, x + 1, y)
        tab.finger_up()
      } else {
        tab.point_at(canvas, x - 14, y)
        tab.pointer_down()
        tab.point_at(canvas, x, y)
        change_view(tab, how)
        tab.point_at(canvas, x + 1, y)
        tab.pointer_up()
      }

      expect (how, diary_lines(tab)) == (how, [])
    }
  }
}

test "a drag carries on from under the pointer after a zoom, and is still one piece of work" {
  set_time_limit(10m)
  tab = open_paused()
  tab.click("Road")
  (x, y) = on_screen(tab, vec2(20, 110))
  tab.point_at(canvas, x, y)
  tab.pointer_down()

  // The first zoom keeps the road's end under the mouse. The last can't, and puts it at (57, 110).
  for (key, pixels) in [("+", 40.0), ("+", 120.0), ("0", 160.0), ("x", 200.0)] {
    tab.point_at(canvas, x + pixels, y)
    tab.press(key)
  }

  tab.pointer_up()
  develop(tab)
  along = [24, 29, 36, 48, 61].map(it => vec2(F32(it), 110))
  expect along.map(place => is_paved(tab, place)) == [true, true, true, false, true]
  tab.click("Undo")
  expect diary_lines(tab).is_empty()
}

test "however the view changes, Teach's line begins where a click would land" {
  set_time_limit(20m)
  tab = open_paused()
  tab.click("Teach")
  for how in changes_of_view {
    _ = zoom_in_afresh(tab)
    tab.point_at(canvas, 600, 180)
    change_view(tab, how)
    develop(tab)

    // The line may be under two pixels wide, so this looks at the four that meet there.
    seen = [(599, 179), (600, 179), (599, 180), (600, 180)].map(
      ((x, y)) => tab.color_at(canvas, F64(x), F64(y))
    )
    expect (how, seen.any(color => difference(color, palette.crimson) < 40)) == (how, true)
  }
}

test "a pinch draws nothing, even with the finger that's lifted last" {
  set_time_limit(10m)
  tab = open_paused(has_touch_screen: true)
  clear_the_land(tab)
  tab.click("Road")
  tab.finger_down(canvas, 300, 300)
  tab.finger_down(canvas, 500, 300, finger: 2)
  tab.finger_move(canvas, 600, 300, finger: 2)
  tab.finger_up(finger: 2)
  tab.finger_move(canvas, 300, 400)
  tab.finger_up()
  develop(tab)
  expect tab.is_enabled("Zoom out")
  for y in 310..390 by 20 {
    expect difference(tab.color_at(canvas, 303, F64(y)), traffic.tarmac) > 5
  }
}

test "with no GPU, a scribble with the Road tool doesn't freeze the page" {
  set_time_limit(2m)
  tab = open_tab("/")
  tab.resize(1200, 720)
  tab.click("Road")
  tab.point_at(canvas, 20, 300)
  tab.pointer_down()
  for k in 1..=40 {
    tab.point_at(canvas, if k % 2 == 0 { 20 } else { 800 }, 300)
  }

  tab.pointer_up()
  expect tab.is_visible("This map needs a browser that has WebGPU.")
}
