import shading { Vec2, vec2 }
import test_tabs { BrowserTab, css, wait }
import ../map/opening { holly, larch, near_holly }
import ../testing/acting {
  choose_year, clear_the_land, drag_through, go_on_from, point_at, press_often, run_into,
  start_a_new_flock, tap_by_finger, teach_at,
}
import ../testing/boxes { is_inside, window_of }
import ../testing/looking {
  are_leafy, brightness_down_from, bush_of, color_at, dark_bush_near, develop, is_paved, land_shown,
}
import ../testing/page { canvas, on_screen, open_on_a_phone, open_paused }
import ../testing/reading {
  diary_lines, hollys_line, is_untouched_year_71, is_year_71_with, lessons_shown, marked_years,
  tip_of_undo, tool_in_hand,
}

with test_tabs

const upper: List<Vec2> = [vec2(10, 90), vec2(50, 90)]
const lower: List<Vec2> = [vec2(10, 110), vec2(50, 110)]

test "a road that's undone mends the hedges that it broke, and the island goes on as if untouched" {
  set_time_limit(10m)

  // These are on the two borders that the road crosses, clear of the next borders' bushes.
  in_the_way = [vec2(66.4, 30.2), vec2(124.4, 30.9)]
  tab = open_paused()
  expect tab.is_disabled("Undo") and tip_of_undo(tab) == "There's nothing to take back"
  develop(tab)
  quiet = brightness_down_from(tab, vec2(47, 25))

  tab.click("Road")
  drag_through(tab, [40, 41.5, 70, 100, 140].map(x => vec2(F32(x), 30)))
  expect are_leafy(tab, in_the_way) == [false, false] and is_paved(tab, vec2(50, 30))
  expect brightness_down_from(tab, vec2(47, 25)) < quiet - 10
  expect tip_of_undo(tab) == "Take back the road that you laid" and marked_years(tab) == [61]

  tab.click("Undo")
  expect are_leafy(tab, in_the_way) == [true, true] and not is_paved(tab, vec2(50, 30))
  expect brightness_down_from(tab, vec2(47, 25)) == quiet and land_shown(tab) == Set.of([true])
  expect diary_lines(tab).is_empty() and marked_years(tab).is_empty()
  expect tool_in_hand(tab) == ["Road"] and tab.is_disabled("Undo") and tab.is_focused("Road")
  run_into(tab, 71)
  expect is_untouched_year_71(tab)
}

test "only the latest hedge goes, and what changed nothing since doesn't count" {
  set_time_limit(10m)
  tab = open_paused()
  tab.click("Hedge")
  for stroke in [upper, lower] { drag_through(tab, stroke) }
  tab.click("Gap")
  drag_through(tab, [vec2(30, 30)])
  tab.click("Road")
  drag_through(tab, [vec2(30, 30), vec2(31.8, 30)])
  expect tip_of_undo(tab) == "Take back the hedge that you planted"
  press_often(tab, "ctrl+z", 2)
  expect are_leafy(tab, [bush_of(upper), bush_of(lower)]) == [true, false]
  expect diary_lines(tab) == ["Year 61 | You planted hedges."]
  run_into(tab, 71)
  expect is_year_71_with(tab, 24, [40, 31, 29, 22, 20, 19])
}

test "a clearing can be undone today, but not in the past, and nothing can after a fresh start" {
  set_time_limit(10m)
  tab = open_paused()
  clear_the_land(tab)
  choose_year(tab, 30)
  expect tab.is_disabled("Undo")
  tab.press("ctrl+z")
  tab.click("Back to today")
  expect land_shown(tab) == Set.of([false])
  expect tip_of_undo(tab) == "Take back your clearing of the land"
  tab.click("Undo")
  expect land_shown(tab) == Set.of([true]) and diary_lines(tab).is_empty()
  run_into(tab, 71)
  expect is_untouched_year_71(tab)

  tab.click("Hedge")
  drag_through(tab, upper)
  run_into(tab, 72)
  expect tab.is_enabled("Undo")
  go_on_from(tab, 72)
  expect tab.is_disabled("Undo")

  tab.click("Hedge")
  drag_through(tab, lower)
  start_a_new_flock(tab)
  expect tab.is_disabled("Undo")
  tab.press("ctrl+z")
  expect are_leafy(tab, [bush_of(upper), bush_of(lower)]) == [true, true]
}

fn drag_left_by_keys(tab: BrowserTab, presses: Int) {
  tab.key_down("shift")
  press_often(tab, "left", presses)
  tab.key_up("shift")
}

test "a drag by keys is one stroke for as long as Shift is held" {
  set_time_limit(10m)
  tab = open_paused()
  tab.press("h")
  tab.focus(canvas)
  drag_left_by_keys(tab, 10)
  expect diary_lines(tab) == ["Year 61 | You planted hedges."]
  tab.press("ctrl+z")
  expect diary_lines(tab).is_empty() and land_shown(tab) == Set.of([true])

  // The marker is now at (70, 69). These are two roads, end to end.
  tab.press("r")
  for _ in 0..2 { drag_left_by_keys(tab, 6) }
  tab.press("meta+z")
  develop(tab)
  expect [vec2(65, 69), vec2(52, 69)].map(place => is_paved(tab, place)) == [true, false]
}

test "a drag by keys outlasts the mouse, P and +, and one Undo takes all of it" {
  set_time_limit(10m)
  (by_keys, by_the_mouse) = ([vec2(90, 69), vec2(58, 69)], [vec2(50, 110), vec2(34, 110)])
  tab = open_paused()
  tab.press("h")
  tab.focus(canvas)
  for between in ["mouse", "p", "+"] {
    tab.key_down("shift")
    press_often(tab, "left", 8)
    if between == "mouse" { point_at(tab, by_the_mouse[0]) } else { tab.press(between) }
    press_often(tab, "left", 8)
    tab.key_up("shift")
    press_often(tab, "right", 16)
    tab.press("0")
    expect are_leafy(tab, [bush_of(by_keys), bush_of(by_the_mouse)]) == [true, false]
    tab.press("ctrl+z")
    expect diary_lines(tab).is_empty()
  }

  expect land_shown(tab) == Set.of([true]) and are_leafy(tab, [bush_of(by_keys)]) == [false]

  // Letting go of Shift makes two drags of it.
  for _ in 0..2 { drag_left_by_keys(tab, 8) }
  tab.press("ctrl+z")
  expect diary_lines(tab) == ["Year 61 | You planted hedges."]
  expect are_leafy(tab, [bush_of(by_keys)]) == [false]
}

test "Enter and Space don't cut a drag by keys in two, but a loss of the focus does" {
  set_time_limit(10m)
  between = each("enter", "space", "focus")
  tab = open_paused()
  tab.press("h")
  tab.focus(canvas)
  tab.key_down("shift")
  press_often(tab, "left", 8)
  if between == "focus" {
    tab.focus("Pause")
    tab.focus(canvas)
  } else {
    tab.press(between)
  }

  press_often(tab, "left", 8)
  tab.key_up("shift")
  expect diary_lines(tab) == ["Year 61 | You planted hedges."]
  tab.press("ctrl+z")
  expect diary_lines(tab) == if between == "focus" { ["Year 61 | You planted hedges."] } else { [] }
  expect tab.is_disabled("Undo")
}

type Hand = keys | mouse | finger

// Drags to the right in two halves, and does something else in between.
fn drag_around(tab: BrowserTab, hand: Hand, between: fn()) {
  (x, y) = on_screen(tab, vec2(20, 30))
  tab.point_at(canvas, x, y)
  tab.focus(canvas)
  match hand {
    :keys => tab.key_down("shift")
    :mouse => tab.pointer_down()
    :finger => tab.finger_down(canvas, x, y)
  }

  for half in 1..=2 {
    if half == 2 { between() }
    match hand {
      :keys => press_often(tab, "right", 3)
      :mouse => tab.point_at(canvas, x + F64(half) * 30, y)
      :finger => tab.finger_move(canvas, x + F64(half) * 30, y)
    }
  }

  match hand {
    :keys => tab.key_up("shift")
    :mouse => tab.pointer_up()
    :finger => tab.finger_up()
  }
}

fn interrupt(tab: BrowserTab, hand: Hand, how: Str) {
  match how {
    "wheel" => tab.scroll_by(canvas, 0, -100)
    "move" => if hand != :mouse { tab.point_at(canvas, 200, 400) }
    "click" => if hand != :mouse { drag_through(tab, [vec2(30, 100)]) }
    "drag" => if hand != :mouse { drag_through(tab, upper) }
    "finger" => {
      tab.finger_down(canvas, 200, 400, finger: 2)
      tab.finger_move(canvas, 260, 400, finger: 2)
      tab.finger_up(finger: 2)
    }
    else => for key in how.split(' ') { tab.press(key) }
  }
}

// The road is earlier work, which has to stay. Each half of the drag digs some of it up.
test "whatever happens in the middle of a drag, one Undo takes back all of it and nothing else" {
  set_time_limit(20m)
  hand = each(Hand.keys, Hand.mouse, Hand.finger)
  tab = open_paused()
  tab.set_frame_rate(4)
  tab.press("r")
  drag_through(tab, [vec2(14, 30), vec2(60, 30)])
  keys = ["+", "-", "0", "p p", "x", "escape", "enter", "space", "up", "g", "r", "l g"]
  for how in keys[..] + ["wheel", "move", "click", "drag", "finger"] {
    tab.press("0")
    tab.press("g")
    drag_around(tab, hand, () => interrupt(tab, hand, how))
    expect (how, tip_of_undo(tab)) == (how, "Take back the gap that you cut")
    tab.press("ctrl+z")
    expect (how, diary_lines(tab)) == (how, ["Year 61 | You laid roads."])
  }
}

test "on a phone, Undo is in view with the map, and closes a gap that a finger cut" {
  set_time_limit(10m)
  bush = dark_bush_near(vec2(30, 61), opening.landscape())
  tab = open_on_a_phone(390, 800)
  tab.tap("Show all")
  tab.tap("Gap")
  tap_by_finger(tab, vec2(30, 61))
  expect are_leafy(tab, [bush]) == [false] and tip_of_undo(tab) == "Take back the gap that you cut"

  for target in [canvas, "Undo"] {
    expect is_inside(tab.bounding_box(target), window_of(390, 800))
  }

  tab.tap("Undo")
  expect are_leafy(tab, [bush]) == [true]
}

test "Undo in the middle of a drag takes all of it, even if the tool's key was held down" {
  set_time_limit(10m)
  (key, line) = each(("r", "You laid roads."), ("h", "You planted hedges."))
  tab = open_paused()
  point_at(tab, vec2(20, 30))
  tab.key_down(key)
  tab.pointer_down()
  for x in [30, 40, 50] {
    tab.key_repeat(key)
    point_at(tab, vec2(F32(x), 30))
  }

  tab.key_up(key)
  expect diary_lines(tab) == ["Year 61 | {line}"]
  tab.press("ctrl+z")
  point_at(tab, vec2(60, 30))
  tab.pointer_up()
  expect diary_lines(tab).is_empty() and tab.is_disabled("Undo")

  drag_through(tab, upper)
  expect tab.is_enabled("Undo")
}

test "a hedge that's undone in a later year is still on the first days that had it" {
  set_time_limit(10m)
  tab = open_paused()
  tab.click("Hedge")
  drag_through(tab, upper)
  run_into(tab, 62)
  tab.click("Undo")
  expect tab.texts(css(".year")) == ["Year 62"] and are_leafy(tab, [bush_of(upper)]) == [false]
  expect diary_lines(tab).is_empty() and marked_years(tab).is_empty()

  choose_year(tab, 62)
  expect are_leafy(tab, [bush_of(upper)]) == [true]
  go_on_from(tab, 62)
  expect diary_lines(tab) == ["Year 61 | You planted hedges."]
}

// Some ground in each part of the map, which fades while anything is traced or lit.
fn ground(tab: BrowserTab) -> List<test_tabs.TestColor> {
  develop(tab)
  [vec2(30, 25), vec2(90, 35), vec2(35, 110), vec2(150, 110)].map(place => color_at(tab, place))
}

test "undoing the second of two lessons puts its lighting away, and leaves the first" {
  set_time_limit(10m)
  tab = open_paused()
  usual = ground(tab)
  for _ in 0..2 { teach_at(tab, near_holly) }
  expect tip_of_undo(tab) == "Take back the opening “tro-wa” that you taught Burdock"
  tab.click(css(".diary li:first-child button"))
  expect ground(tab) != usual
  tab.click("Undo")
  expect diary_lines(tab) == ["{hollys_line} | Holly is still young."] and ground(tab) == usual

  run_into(tab, 71)
  choose_year(tab, 71)
  expect tab.texts(css(".dialects h3")) == ["Commonest of 23 songs in year 71"]
  expect diary_lines(tab) == ["{hollys_line} | 37 whole, 1 in part"]
}

fn practiced_songs(tab: BrowserTab) -> List<List<Text>> {
  List.filled_by(tab.count(css(".practiced li")), row => {
    List.filled_by(3, at => {
      tab.name_of(css(".practiced li:nth-child({row + 1}) .tile:nth-child({at + 1})"))
    })
  })
}

test "a pupil that forgets is as it was before, and the island goes on as if untouched" {
  set_time_limit(10m)
  tab = open_paused()
  drag_through(tab, [larch.place])
  (heard, practiced) = (tab.texts(css(".heard span")), practiced_songs(tab))
  expect heard.size == 4 and practiced.size == 1

  teach_at(tab, larch.place)
  expect practiced_songs(tab) != practiced and tab.count(css(".story")) == 1
  tab.click("Undo")
  expect tab.texts(css("h2")) == [larch.title] and tab.count(css(".story")) == 0
  expect tab.texts(css(".heard span")) == heard and practiced_songs(tab) == practiced
  tab.press("escape")
  run_into(tab, 71)
  expect is_untouched_year_71(tab)
}

test "a pupil that forgets takes another phrase for that part, and keeps it once it has settled" {
  set_time_limit(10m)
  tab = open_paused()
  teach_at(tab, larch.place)
  tab.click("Undo")
  tab.click("Teach")
  for choice in [
    "First shape: whistle",
    "First pitch: pink",
    "Second shape: trill",
    "Second pitch: pink",
  ] {
    tab.click(choice)
  }

  drag_through(tab, [larch.place])
  taught = "Year 61 | “wee-tree”, opening, to {larch.title}"
  expect lessons_shown(tab) == ["Trace the opening wee-tree"]
  expect diary_lines(tab) == ["{taught} | Larch is still young."]

  run_into(tab, 62)
  expect tab.is_disabled("Undo")
  tab.press("ctrl+z")
  expect tab.texts(css(".spelling"))[0].starts_with("wee-tree ")
  expect diary_lines(tab).size == 1
}

fn open_with_two_lessons_for_holly() -> BrowserTab {
  tab = open_paused()
  teach_at(tab, near_holly)
  tab.click("Teach")
  tab.click("middle")
  drag_through(tab, [near_holly])
  expect lessons_shown(tab) == ["Trace the opening tro-wa", "Trace the middle tro-wa"]
  tab
}

test "a lesson that's undone while the world runs leaves all else that its pupil has learned" {
  set_time_limit(10m)
  tab = open_with_two_lessons_for_holly()
  tab.click("Play")
  wait(1300ms)
  tab.click("Undo")
  expect tab.texts(css("h2")) == [holly.title] and tab.count(css(".story")) == 0
  expect tab.texts(css(".heard span")) == ["from you", "from Rye", "from Alder"]
  expect lessons_shown(tab) == ["Trace the opening tro-wa"]
  expect diary_lines(tab) == ["{hollys_line} | Holly is still young."]

  // A year takes eight seconds at this pace, so no day has been taken back.
  tab.set_frame_rate(4)
  wait(7250ms)
  expect tab.attribute("Play", "aria-pressed") == "true" and tab.texts(css(".year")) == ["Year 62"]
}

test "another lesson's trace or lighting stays, even if it's the same pupil's on the same day" {
  set_time_limit(10m)
  tab = open_with_two_lessons_for_holly()
  tab.click(css(".heard > li:first-child > .tile"))
  tab.click("Undo")
  expect tab.texts(css(".story p")) == ["You taught “tro-wa” to Holly."]

  teach_at(tab, near_holly)
  tab.click(css(".diary li:last-child button"))
  tab.click("Undo")
  expect diary_lines(tab).size == 1 and tab.count(css(".diary [aria-pressed=true]")) == 1
}

test "a lesson that's refused leaves nothing to undo" {
  set_time_limit(10m)
  tab = open_paused()
  tab.click("Teach")
  for _ in 0..3 { drag_through(tab, [vec2(178, 2)]) }
  expect tab.count(css(".toast")) == 1 and tab.is_disabled("Undo")
}
