import shading { vec2 }
import test_tabs { BrowserTab, css, open_blank_tab, open_tab, wait }
import ../map/opening { holly, near_holly }
import ../testing/acting {
  choose_year, clear_the_land, drag_through, run_into, start_a_new_flock, teach_at,
}
import ../testing/boxes { is_inside, window_of }
import ../testing/looking { are_leafy, bush_of, color_at, develop, is_in_the_open, land_shown }
import ../testing/page { open_on_a_phone, open_paused, slider }
import ../testing/reading {
  diary_lines, is_untouched_year_71, lessons_shown, timeline_stop, timeline_years, tip_of_undo,
  tool_in_hand,
}

with test_tabs

const question = css("dialog")
const focused_control = css(":is(button, input):focus")

test "Escape and Cancel change nothing, and clearing the land keeps the lessons" {
  set_time_limit(10m)
  tab = open_paused()
  teach_at(tab, near_holly)
  before = tab.screen()
  for button in ["New flock", "Clear the land"] {
    for key in ["escape", "enter"] {
      tab.click(button)
      expect tab.is_visible(question) and tab.is_focused("Cancel")
      tab.press(key)
      expect not tab.is_visible(question) and tab.is_focused(button)
    }
  }

  tab.hover(css("h1"))
  expect tab.screen() == before and tab.texts(css(".year")) == ["Year 61"]
  expect land_shown(tab) == Set.of([true])

  clear_the_land(tab)
  expect land_shown(tab) == Set.of([false])
  expect tab.texts(css("h2")) == [holly.title]
  expect lessons_shown(tab) == ["Trace the opening tro-wa"]
  for tool in ["Hedge", "Road"] {
    expect tab.is_disabled("Clear the land")
    tab.click(tool)
    drag_through(tab, [vec2(40, 72), vec2(40, 100)])
    expect tab.is_enabled("Clear the land")
    clear_the_land(tab)
  }
}

test "a new flock begins in year 1, on the same hedges and road" {
  set_time_limit(10m)
  tab = open_paused()
  start_a_new_flock(tab)
  expect tab.texts(css(".year")) == ["Year 1"] and timeline_years(tab) == (1, 1)
  expect land_shown(tab) == Set.of([true])
}

test "a new flock's owners are on their perches" {
  set_time_limit(10m)
  tab = open_paused()
  start_a_new_flock(tab)
  develop(tab)
  (world, perches) = (opening.world(), opening.landscape().perches)
  seen = List.filled_by(14, k => perches[k * 17]).filter(perch => is_in_the_open(perch, world))
  expect seen.size > 8
  for perch in seen {
    color = color_at(tab, perch)
    expect color.b < color.g < color.r < 170
  }
}

test "each question says what will go and what will stay, and the keyboard alone can agree" {
  set_time_limit(10m)
  tab = open_tab("/")
  tab.press_in("Clear the land", "enter")
  expect tab.has_text(question, "Every hedge and road will go, from today on")
  expect tab.has_text(question, "the phrases that you've taught will stay")
  tab.press("tab")
  tab.press("enter")
  expect tab.is_disabled("Clear the land") and tab.texts(css(".year")) == ["Year 61"]

  // The page's shortcuts wait until the question has been answered.
  tab.press_in("New flock", "enter")
  expect tab.has_text(question, "Every bird will go")
  expect tab.has_text(question, "So will your diary and the timeline's years")
  expect tab.has_text(question, "The hedges and roads will stay")
  tab.press("r")
  tab.press("tab")
  tab.press("enter")
  expect tab.texts(css(".year")) == ["Year 1"]
  expect tool_in_hand(tab) == ["Listen"]
}

test "each question fits a phone, and a finger can answer it" {
  set_time_limit(10m)
  tab = open_on_a_phone(360, 740)
  for (button, agree) in [("Clear the land", "Clear it"), ("New flock", "Start again")] {
    for answer in ["Cancel", agree] {
      expect tab.is_enabled(button) and tab.texts(css(".year")) == ["Year 61"]
      tab.tap(button)
      expect is_inside(tab.bounding_box(question), window_of(360, 740))
      tab.tap(answer)
    }
  }

  expect tab.is_disabled("Clear the land") and tab.texts(css(".year")) == ["Year 1"]
}

test "going on from year 61 asks first, and then takes back a lesson and a clearing" {
  set_time_limit(10m)
  tab = open_paused()
  teach_at(tab, near_holly)
  clear_the_land(tab)
  run_into(tab, 72)
  for answer in ["escape", "Go on"] {
    choose_year(tab, 71)
    expect tab.texts(css(".dialects h3")) == ["Commonest of 47 songs in year 71"]
    expect diary_lines(tab)[1].ends_with("| 90 whole, 0 in part")
    choose_year(tab, 61)
    tab.click("Go on from here")
    expect tab.has_text(question, "The later years will go, for good")
    expect tab.has_text(question, "your work from year 61 on")
    if answer == "escape" { tab.press(answer) } else { tab.click(answer) }
  }

  expect timeline_stop(tab) == "Today" and timeline_years(tab) == (1, 61)
  expect tab.attribute("Pause", "aria-pressed") == "true" and tab.is_focused(slider)
  expect diary_lines(tab).is_empty()
  expect tab.is_disabled("Go on from here") and tab.is_enabled("Hedge")
  expect land_shown(tab) == Set.of([true])
  run_into(tab, 71)
  expect is_untouched_year_71(tab)
}

test "the past waits while the question is open, and plays on if the answer is no" {
  set_time_limit(10m)
  tab = open_paused()
  tab.set_frame_rate(4)
  choose_year(tab, 50)
  tab.click("Faster")
  for answer in ["Cancel", "Go on"] {
    wait(500ms)
    year = tab.texts(css(".year"))
    tab.click("Go on from here")
    wait(3s)
    tab.click(answer)
    expect tab.texts(css(".year")) == year
    expect tab.attribute(if answer == "Cancel" { "Faster" } else { "Pause" }, "aria-pressed")
      == "true"
  }

  expect timeline_years(tab) == (1, 60)
}

fn middle_of(tab: BrowserTab, target: Str) -> (F64, F64) {
  box = tab.bounding_box(target)
  (box.x + box.width / 2, box.y + box.height / 2)
}

// Clicks or taps whatever is at a pixel of the window.
fn press_at(tab: BrowserTab, pixel: (F64, F64), by_finger: Bool = false) {
  if by_finger {
    tab.finger_down(css("main"), pixel.0, pixel.1)
    tab.finger_up()
  } else {
    tab.point_at(css("main"), pixel.0, pixel.1)
    tab.pointer_down()
    tab.pointer_up()
  }
}

// Returns whether the second press left the page as the first had. A finger never lands on quite
// the same spot again.
fn press_twice(
  tab: BrowserTab,
  answer: Str,
  gap: Duration = 150ms,
  by_finger: Bool = false,
) -> ignorable Bool {
  (x, y) = middle_of(tab, answer)
  if by_finger { tab.tap(answer) } else { tab.click(answer) }
  wait(gap)
  (screen, focused) = (tab.screen(), tab.count(focused_control))
  press_at(tab, if by_finger { (x - 12, y + 12) } else { (x, y) }, by_finger: by_finger)
  tab.screen() == screen and tab.count(focused_control) == focused
}

test "a double click on “Clear it” can be undone, and a click there a second later plants a hedge" {
  set_time_limit(10m)
  stroke = [vec2(10, 90), vec2(50, 90)]
  tab = open_paused()
  tab.click("Hedge")
  drag_through(tab, stroke)
  tab.set_frame_rate(10)
  for gap in [50ms, 150ms, 300ms] {
    tab.click("Clear the land")
    press_twice(tab, "Clear it", gap: gap)
    expect tab.is_disabled("Clear the land")
    expect tip_of_undo(tab) == "Take back your clearing of the land"
    tab.click("Undo")
  }

  tab.set_frame_rate(60)
  wait(100ms)
  expect land_shown(tab) == Set.of([true]) and are_leafy(tab, [bush_of(stroke)]) == [true]

  tab.click("Clear the land")
  button = middle_of(tab, "Clear it")
  tab.click("Clear it")
  wait(1s)
  press_at(tab, button)
  expect tip_of_undo(tab) == "Take back the hedge that you planted"
}

test "a double click or tap on Cancel changes nothing, and one on “Start again” plants nothing" {
  set_time_limit(10m)
  tab = open_paused()
  tab.set_frame_rate(10)
  for tool in ["Teach", "Gap"] {
    for by_finger in [false, true] {
      tab.click(tool)
      tab.click("New flock")
      press_twice(tab, "Cancel", by_finger: by_finger)
      expect diary_lines(tab).is_empty() and tab.is_disabled("Undo") and tool_in_hand(tab) == [tool]
    }
  }

  tab.click("Hedge")
  tab.click("New flock")
  press_twice(tab, "Start again")
  expect tab.texts(css(".year")) == ["Year 1"]
  expect diary_lines(tab).is_empty() and tab.is_disabled("Undo")
}

// With Listen in hand, a touch on the map would open a card. In the smaller windows, the answers
// lie over the timeline and the tools.
test "whatever lies behind any answer to any question, a second click or tap there does nothing" {
  set_time_limit(20m)
  (width, height, by_finger) = each((1200, 720, false), (320, 568, true), (667, 375, true))
  tab = open_paused(width: width, height: height, has_touch_screen: by_finger)
  tab.set_frame_rate(4)
  for (button, agree) in [
    ("Go on from here", "Go on"),
    ("Clear the land", "Clear it"),
    ("New flock", "Start again"),
  ] {
    if agree == "Go on" { choose_year(tab, 60) }
    for answer in ["Cancel", agree] {
      tab.press_in(button, "enter")
      expect press_twice(tab, answer, by_finger: by_finger)
    }
  }

  expect tab.is_disabled("Clear the land") and tab.texts(css(".year")) == ["Year 1"]
}
