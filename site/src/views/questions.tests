import shading { vec2 }
import test_tabs { BrowserTab, css, wait }
import ../testing/acting { choose_year, click_in_place, drag_through }
import ../testing/looking { are_leafy, bush_of, land_shown }
import ../testing/page { open_on_a_phone, open_paused }
import ../testing/reading { diary_lines, tip_of_undo, tool_in_hand }

with test_tabs

const focused_control = css(":is(button, input):focus")

fn middle_of(tab: BrowserTab, target: Str) -> (F64, F64) {
  box = tab.bounding_box(target)
  (box.x + box.width / 2, box.y + box.height / 2)
}

// Clicks or taps whatever is at a pixel of the window.
fn press_at(tab: BrowserTab, pixel: (F64, F64), by_finger: Bool = false) {
  if by_finger {
    tab.finger_down(css("main"), pixel.0, pixel.1)
    tab.finger_up()
  } else {
    tab.point_at(css("main"), pixel.0, pixel.1)
    click_in_place(tab)
  }
}

// Returns whether the second press left the page as the first had. A finger never lands on quite
// the same spot again.
fn press_twice(
  tab: BrowserTab,
  answer: Str,
  gap: Duration = 150ms,
  by_finger: Bool = false,
) -> ignorable Bool {
  (x, y) = middle_of(tab, answer)
  if by_finger { tab.tap(answer) } else { tab.click(answer) }
  wait(gap)
  (screen, focused) = (tab.screen(), tab.count(focused_control))
  press_at(tab, if by_finger { (x - 12, y + 12) } else { (x, y) }, by_finger: by_finger)
  tab.screen() == screen and tab.count(focused_control) == focused
}

test "a double click on “Clear it” can be undone, and a click there a second later plants a hedge" {
  set_time_limit(10m)
  stroke = [vec2(10, 90), vec2(50, 90)]
  tab = open_paused()
  tab.click("Hedge")
  drag_through(tab, stroke)
  tab.set_frame_rate(10)
  for gap in [50ms, 150ms, 300ms] {
    tab.click("Clear the land")
    press_twice(tab, "Clear it", gap: gap)
    expect tab.is_disabled("Clear the land")
    expect tip_of_undo(tab) == "Take back your clearing of the land"
    tab.click("Undo")
  }

  tab.set_frame_rate(60)
  wait(100ms)
  expect land_shown(tab) == Set.of([true]) and are_leafy(tab, [bush_of(stroke)]) == [true]

  tab.click("Clear the land")
  button = middle_of(tab, "Clear it")
  tab.click("Clear it")
  wait(1s)
  press_at(tab, button)
  expect tip_of_undo(tab) == "Take back the hedge that you planted"
}

test "a double click or tap on Cancel changes nothing, and one on “Start again” plants nothing" {
  set_time_limit(10m)
  tab = open_paused()
  tab.set_frame_rate(10)
  for tool in ["Teach", "Gap"] {
    for by_finger in [false, true] {
      tab.click(tool)
      tab.click("New flock")
      press_twice(tab, "Cancel", by_finger: by_finger)
      expect diary_lines(tab).is_empty() and tab.is_disabled("Undo") and tool_in_hand(tab) == [tool]
    }
  }

  tab.click("Hedge")
  tab.click("New flock")
  press_twice(tab, "Start again")
  expect tab.texts(css(".year")) == ["Year 1"]
  expect diary_lines(tab).is_empty() and tab.is_disabled("Undo")
}

// Takes Hedge, and asks to clear the land. Returns the page, and the middle of "Clear it".
fn open_about_to_clear() -> (BrowserTab, (F64, F64)) {
  tab = open_paused()
  tab.set_frame_rate(10)
  tab.click("Hedge")
  tab.click("Clear the land")
  (tab, middle_of(tab, "Clear it"))
}

test "clicks on an answer's spot do nothing until half a second has passed without one" {
  set_time_limit(10m)
  (tab, button) = open_about_to_clear()
  tab.click("Clear it")
  for _ in 0..3 {
    wait(300ms)
    press_at(tab, button)
  }

  expect tip_of_undo(tab) == "Take back your clearing of the land"
  wait(700ms)
  press_at(tab, button)
  expect tip_of_undo(tab) == "Take back the hedge that you planted"
}

test "only a click that's near an answer's spot is shielded, and none after an answer by keys" {
  set_time_limit(10m)
  (by_keys, pixels_left, latest_work) = each(
    (false, 30.0, "your clearing of the land"),
    (false, 60.0, "the hedge that you planted"),
    (true, 0.0, "the hedge that you planted"),
  )
  (tab, (x, y)) = open_about_to_clear()
  if by_keys { tab.press_in("Clear it", "enter") } else { tab.click("Clear it") }
  wait(100ms)
  press_at(tab, (x - pixels_left, y))
  expect tip_of_undo(tab) == "Take back {latest_work}"
}

// With Listen in hand, a touch on the map would open a card. In the smaller windows, the answers
// lie over the timeline and the tools.
test "whatever lies behind any answer to any question, a second click or tap there does nothing" {
  set_time_limit(20m)
  (width, height, by_finger) = each((1200, 720, false), (320, 568, true), (667, 375, true))
  tab = open_paused(width: width, height: height, has_touch_screen: by_finger)
  tab.set_frame_rate(4)
  for (button, agree) in [
    ("Go on from here", "Go on"),
    ("Clear the land", "Clear it"),
    ("New flock", "Start again"),
  ] {
    if agree == "Go on" { choose_year(tab, 60) }
    for answer in ["Cancel", agree] {
      tab.press_in(button, "enter")
      expect press_twice(tab, answer, by_finger: by_finger)
    }
  }

  expect tab.is_disabled("Clear the land") and tab.texts(css(".year")) == ["Year 1"]
}

test "on a narrow phone, a double tap on “Go on from here” doesn't land on the yes" {
  set_time_limit(10m)
  tab = open_on_a_phone(320, 553)
  tab.tap("A year earlier")
  for (width, height) in [(320, 553), (320, 640), (344, 882), (360, 800), (375, 812), (384, 854)] {
    tab.resize(width, height)
    button = tab.bounding_box("Go on from here")
    tab.tap("Go on from here")
    expect (width, height, button.overlaps(tab.bounding_box("Go on"))) == (width, height, false)
    tab.press("escape")
  }
}
