// What a visitor does to the page.
import shading { Vec2 }
import test_tabs { BrowserTab, css, wait }
import ./page { canvas, on_screen, slider }
import ./reading { timeline_years }

pub fn point_at(tab: BrowserTab, place: Vec2) {
  (x, y) = on_screen(tab, place)
  tab.point_at(canvas, x, y)
}

// With one place, this is a tap.
pub fn drag_through(tab: BrowserTab, places: [Vec2]) {
  point_at(tab, places[0])
  tab.pointer_down()
  for place in places[1..] { point_at(tab, place) }
  tab.pointer_up()
}

pub fn press_often(tab: BrowserTab, key: Str, times: Int) {
  for _ in 0..times { tab.press(key) }
}

// Clicks without moving the mouse.
pub fn click_in_place(tab: BrowserTab) {
  tab.pointer_down()
  tab.pointer_up()
}

pub fn tap_by_finger(tab: BrowserTab, place: Vec2) {
  (x, y) = on_screen(tab, place)
  tab.finger_down(canvas, x, y)
  tab.finger_up()
}

// Teaches the phrase that's composed, which is at first the opening "tro-wa".
pub fn teach_at(tab: BrowserTab, place: Vec2) {
  tab.click("Teach")
  drag_through(tab, [place])
}

pub fn clear_the_land(tab: BrowserTab) {
  tab.click("Clear the land")
  tab.click("Clear it")
}

pub fn start_a_new_flock(tab: BrowserTab) {
  tab.click("New flock")
  tab.click("Start again")
}

pub fn choose_year(tab: BrowserTab, year: Int) { tab.type(slider, "{year}") }

pub fn go_on_from(tab: BrowserTab, year: Int) {
  choose_year(tab, year)
  tab.click("Go on from here")
  tab.click("Go on")
}

// Hurries on, at half a year a frame, and pauses in that year.
pub fn run_into(tab: BrowserTab, year: Int) {
  tab.set_frame_rate(4)
  tab.press_in("Faster", "enter")
  wait(500ms * max(year - timeline_years(tab).1 - 2, 0))
  for _ in 0..12 {
    if timeline_years(tab).1 < year { wait(250ms) }
  }

  tab.press_in("Pause", "enter")
  tab.set_frame_rate(60)
  wait(250ms)
  expect tab.texts(css(".year")) == ["Year {year}"]
}
