import shading { vec2 }
import test_tabs { BrowserTab, role, css, wait }
import ../map/landscape { Landscape }
import ../map/opening { holly, larch, near_holly }
import ../testing/acting {
  choose_year, clear_the_land, click_in_place, drag_through, go_on_from, run_into,
  start_a_new_flock, teach_at,
}
import ../testing/boxes { is_inside, window_of }
import ../testing/looking { color_at, dark_bush_near, develop, is_leafy, is_paved }
import ../testing/page { open_paused, slider }
import ../testing/reading { diary_lines, hollys_line, marked_years, timeline_stop, timeline_years }

with test_tabs

test "two lessons that sound the same have a line each, with their own singers" {
  set_time_limit(10m)
  tab = open_paused()
  expect diary_lines(tab).is_empty() and marked_years(tab).is_empty()
  teach_at(tab, near_holly)
  teach_at(tab, near_holly)
  run_into(tab, 71)
  choose_year(tab, 71)
  expect diary_lines(tab) == [
    "Year 61 | “tro-wa”, opening, to Burdock ring 4721 | 19 whole, 1 in part",
    "{hollys_line} | 6 whole, 37 in part",
  ]

  tab.click(css(".dialects li:has([aria-label='Trace the opening tro-wa']) .tile:first-child"))
  expect tab.texts(css(".reach")) == ["This opening is sung in 25 territories."]
}

test "a lesson's line leaves out the birds that sang its phrase already" {
  set_time_limit(10m)
  tab = open_paused()
  tab.click("Teach")
  for choice in [
    "First shape: whistle",
    "First pitch: pink",
    "Second shape: trill",
    "Second pitch: pink",
  ] {
    tab.click(choice)
  }

  drag_through(tab, [near_holly])
  run_into(tab, 62)
  choose_year(tab, 62)
  expect diary_lines(tab)
    == ["Year 61 | “wee-tree”, opening, to {holly.title} | 1 whole, 0 in part"]
  tab.click(css(".dialects li:nth-child(3) .tile:first-child"))
  expect tab.texts(css(".spelling"))[0].starts_with("wee-tree ")
  expect tab.texts(css(".reach")) == ["This opening is sung in 49 territories."]
}

test "a year's hedges share a line, and each year shows the land that it began with" {
  set_time_limit(10m)
  strokes = [[vec2(10, 90), vec2(50, 90)], [vec2(10, 110), vec2(50, 110)]]
  var planted = Landscape()
  tab = open_paused()
  tab.click("Hedge")
  for stroke in strokes {
    drag_through(tab, stroke)
    planted.plant_hedge(stroke[0], stroke[1])
  }

  tab.click("Gap")
  drag_through(tab, [vec2(30, 30)])
  expect diary_lines(tab) == ["Year 61 | You planted hedges."]
  drag_through(tab, [vec2(30, 61)])
  expect diary_lines(tab) == ["Year 61 | You cut gaps.", "Year 61 | You planted hedges."]
  run_into(tab, 63)
  clear_the_land(tab)
  expect diary_lines(tab)[0] == "Year 63 | You cleared the land." and marked_years(tab) == [63, 61]

  // These are an old hedge, the place of the gap, and the two new hedges.
  drawn = opening.landscape()
  bushes = [
    dark_bush_near(vec2(80, 125), drawn),
    dark_bush_near(vec2(30, 61), drawn),
    dark_bush_near(vec2(45, 90), planted),
    dark_bush_near(vec2(45, 110), planted),
  ]

  for (year, leafy, dimmed) in [
    (61, [true, true, false, false], 3),
    (62, [true, false, true, true], 1),
    (63, [true, false, true, true], 1),
    (64, [false, false, false, false], 0),
  ] {
    choose_year(tab, year)
    develop(tab)
    expect bushes.map(bush => is_leafy(color_at(tab, bush))) == leafy
    expect is_paved(tab, drawn.roads[0].points[3]) == (year < 64)
    expect tab.count(css(".diary .later")) == dimmed
  }

  // A mark is where the slider's thumb stands in its year.
  mark = tab.bounding_box(role(:img, "Your work in year 61"))
  track = tab.bounding_box(slider)
  tab.point_at(slider, mark.x + mark.width / 2 - track.x, track.height / 2)
  click_in_place(tab)
  expect timeline_stop(tab) == "Year 61"
}

test "a lesson's line outlasts the timeline's years, until there's a new flock" {
  set_time_limit(10m)
  taught = "Year 61 | “tro-wa”, opening, to {larch.title}"
  tab = open_paused()
  teach_at(tab, larch.place)
  run_into(tab, 270)
  expect timeline_years(tab) == (71, 270) and marked_years(tab).is_empty()
  expect diary_lines(tab) == ["{taught} | Last sung in year 88."]
  choose_year(tab, 71)
  expect tab.texts(css(".chronicle span")) == ["Year 71", "Year 270"]
  expect diary_lines(tab) == ["{taught} | 28 whole, 0 in part"]

  go_on_from(tab, 100)
  expect timeline_years(tab) == (71, 100) and timeline_stop(tab) == "Today"
  expect tab.texts(css(".chronicle span")) == ["Year 71", "Year 100"]
  start_a_new_flock(tab)
  expect diary_lines(tab).is_empty()
  expect timeline_years(tab) == (1, 1) and timeline_stop(tab) == "Today"
}

test "on a desktop, the diary and the buttons below it are in view on each of the notebook's pages" {
  set_time_limit(10m)
  tab = open_paused()
  window = window_of(1200, 720)
  expect is_inside(tab.bounding_box(css(".diary")), window)
  for _ in 0..6 { teach_at(tab, near_holly) }
  for key in ["l", "t", "l"] {
    tab.press(key)
    expect [css(".diary"), "New flock"].all(it => is_inside(tab.bounding_box(it), window))
  }
}
