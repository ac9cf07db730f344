import shading { srgb, vec2 }
import test_tabs { BrowserTab, css, open_tab, wait }
import ../map/atlas
import ../map/opening
import ../rules/territories
import ../testing/acting { choose_year, clear_the_land, drag_through, run_into }
import ../testing/looking { color_at, develop, difference, is_leafy, land_shown, singers_bubble }
import ../testing/page { canvas, first_listed_phrase, open_paused, slider }
import ../testing/reading { is_untouched_year_71, timeline_stop, timeline_years, tool_in_hand }

with test_tabs

test "the timeline has years 1 to 61 and Today, each with its own commonest songs" {
  set_time_limit(10m)
  tab = open_tab("/")
  expect timeline_years(tab) == (1, 61) and timeline_stop(tab) == "Today"
  expect tab.count(css(".past")) == 0 and tab.is_disabled("Back to today")

  choose_year(tab, 1)
  expect tab.texts(css(".dialects h3")) == ["Commonest of 224 songs in year 1"]
  expect tab.attribute("Pause", "aria-pressed") == "true"

  choose_year(tab, 30)
  expect tab.is_visible("Looking back at year 30") and tab.texts(css(".year")) == ["Year 30"]
  expect tab.texts(css(".dialects h3")) == ["Commonest of 52 songs in year 30"]
  expect tab.texts(css(".dialects .count"))[0] == "32 birds"
  expect tab.texts(css(".chronicle span")) == ["Year 1", "Year 61"]
  tab.click(first_listed_phrase)
  expect tab.texts(css(".spelling")) == ["cha-choo ze-tro wee-zoo"]

  tab.click("Back to today")
  expect timeline_stop(tab) == "Today" and tab.count(css(".bird")) == 0
  expect tab.texts(css(".dialects h3")) == ["Commonest of 15 songs in year 61"]
}

test "in the past there's only Listen, and a drag plants nothing" {
  set_time_limit(10m)
  tab = open_paused()
  tab.click("Hedge")
  choose_year(tab, 1)
  expect land_shown(tab) == Set.of([true])
  choose_year(tab, 30)
  for button in ["Hedge", "Road", "Gap", "Teach", "Clear the land", "New flock"] {
    expect tab.is_disabled(button)
  }

  for key in ["r", "g", "t", "h"] {
    tab.press(key)
    expect tool_in_hand(tab) == ["Listen"]
  }

  (start, end) = atlas.ends_of(territories.border_between(146, 147))
  drag_through(tab, [start, end])
  tab.click("Back to today")
  develop(tab)
  expect not is_leafy(color_at(tab, start.mix(end, 0.5)))

  // The same key and drag do plant a hedge today.
  tab.press("h")
  drag_through(tab, [start, end])
  develop(tab)
  expect is_leafy(color_at(tab, start.mix(end, 0.5)))
}

test "a bird of year 24 has that day's card and bubble, until another year is chosen" {
  set_time_limit(10m)
  place = vec2(63.5, 119.5)
  tab = open_paused()
  choose_year(tab, 24)
  drag_through(tab, [place])
  expect tab.texts(css("h2")) == ["Moss ring 1787"]
  expect tab.texts(css(".doing"))[0].starts_with("Has sung here since year 22")
  traced = ".own-song [aria-pressed=true]"
  expect tab.name_of(css(traced)) == "Trace the opening wee-tree"
  expect tab.count(css("{traced} .slip")) == 1
    and tab.count(css("{traced} g:last-child .slip")) == 1
  expect tab.texts(css(".reach")) == ["This opening is sung in 1 territory."]

  // The syllables are high, so the foot of their tile is clear.
  then = opening.history().first_day_of(24) else panic("year 24 isn't kept")
  territory = atlas.territory_at(place) else panic("it's at sea")
  bubble = singers_bubble(then.world, then.landscape.perches, territory, :opening)
  develop(tab)
  expect difference(color_at(tab, bubble.center + vec2(-6.6, 1.8)), srgb(0xffe9a3)) < 5

  choose_year(tab, 25)
  expect tab.count(css(".bird")) == 0
}

test "the map follows a drag along the timeline, and keeps its size and zoom" {
  set_time_limit(10m)
  tab = open_paused()
  tab.click("Zoom in")
  (map, track) = (tab.bounding_box(canvas), tab.bounding_box(slider))
  tab.point_at(slider, track.width - 8, track.height / 2)
  tab.pointer_down()
  tab.point_at(slider, 8 + (track.width - 16) * 29 / 61, track.height / 2)
  expect tab.is_visible("Looking back at year 30")
  tab.point_at(slider, 1, track.height / 2)
  expect tab.is_visible("Looking back at year 1")
  tab.pointer_up()
  expect tab.bounding_box(canvas) == map and tab.is_enabled("Zoom out")
}

// A row of pixels across the middle of the map, with birds, hedges and bubbles in it.
fn picture(tab: BrowserTab) -> List<test_tabs.TestColor> {
  develop(tab)
  List.filled_by(24, k => color_at(tab, vec2(18 + F32(k) * 6, 61 + F32(k % 4) * 7)))
}

test "a year looks the same whatever has been done since, and today is as it was left" {
  set_time_limit(10m)
  tab = open_paused()
  opening_day = picture(tab)
  clear_the_land(tab)
  run_into(tab, 63)
  left = picture(tab)
  expect left != opening_day

  tab.click("Play")
  choose_year(tab, 61)
  wait(200ms)
  expect picture(tab) == opening_day
  tab.click("Back to today")
  wait(200ms)
  expect picture(tab) == left and tab.attribute("Pause", "aria-pressed") == "true"
}

test "keys and buttons move a year at a time, and the focus is never left on a dead button" {
  set_time_limit(10m)
  tab = open_paused()
  tab.press_in(slider, "left")
  expect timeline_stop(tab) == "Year 61"
  tab.press("home")
  tab.press("right")
  expect timeline_stop(tab) == "Year 2"
  tab.press_in("A year earlier", "enter")
  expect timeline_stop(tab) == "Year 1" and tab.is_focused(slider)
  tab.press_in("A year later", "enter")
  expect timeline_stop(tab) == "Year 2" and tab.is_focused("A year later")
  tab.press_in("Back to today", "enter")
  expect timeline_stop(tab) == "Today" and tab.is_focused(slider)

  // The page's shortcuts work from the slider.
  tab.press("h")
  expect tool_in_hand(tab) == ["Hedge"]
}

test "Play steps through the past and pauses at Today, and the island then goes on as ever" {
  set_time_limit(10m)
  tab = open_paused()
  tab.set_frame_rate(4)
  choose_year(tab, 58)
  tab.click(first_listed_phrase)
  tab.click("Play")
  wait(500ms)
  for stop in ["Year 58", "Year 59", "Year 60", "Year 61", "Today", "Today"] {
    expect timeline_stop(tab) == stop
    expect tab.count(css(".bird")) == if stop == "Year 58" { 1 } else { 0 }
    wait(1s)
  }

  expect tab.attribute("Pause", "aria-pressed") == "true"
  expect tab.texts(css(".dialects h3")) == ["Commonest of 15 songs in year 61"]
  run_into(tab, 71)
  expect is_untouched_year_71(tab)
}

test "Fast and Faster step through 4 and 10 years a second, and stop at the very day that was left" {
  set_time_limit(10m)
  tab = open_paused()
  left = picture(tab)
  tab.set_frame_rate(4)
  wait(250ms)
  for (pace, reached) in [("Fast", "Year 9"), ("Faster", "Year 21")] {
    choose_year(tab, 1)
    tab.click(pace)
    wait(2s)
    expect timeline_stop(tab) == reached
  }

  wait(6s)
  expect timeline_stop(tab) == "Today" and tab.attribute("Pause", "aria-pressed") == "true"
  tab.set_frame_rate(60)
  wait(250ms)
  expect picture(tab) == left
}
