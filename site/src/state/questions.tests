import shading { vec2 }
import test_tabs { BrowserTab, css, open_blank_tab, open_tab, wait }
import ../map/opening { holly, near_holly }
import ../testing/acting {
  choose_year, clear_the_land, drag_through, run_into, start_a_new_flock, teach_at,
}
import ../testing/boxes { is_inside, window_of }
import ../testing/looking { color_at, develop, is_in_the_open, land_shown }
import ../testing/page { open_on_a_phone, open_paused, slider }
import ../testing/reading {
  diary_lines, is_untouched_year_71, lessons_shown, timeline_stop, timeline_years, tool_in_hand,
}

with test_tabs

const question = css("dialog")

test "Escape and Cancel change nothing, and clearing the land keeps the lessons" {
  set_time_limit(10m)
  tab = open_paused()
  teach_at(tab, near_holly)
  before = tab.screen()
  for button in ["New flock", "Clear the land"] {
    for key in ["escape", "enter"] {
      tab.click(button)
      expect tab.is_visible(question) and tab.is_focused("Cancel")
      tab.press(key)
      expect not tab.is_visible(question) and tab.is_focused(button)
    }
  }

  tab.hover(css("h1"))
  expect tab.screen() == before and tab.texts(css(".year")) == ["Year 61"]
  expect land_shown(tab) == Set.of([true])

  clear_the_land(tab)
  expect land_shown(tab) == Set.of([false])
  expect tab.texts(css("h2")) == [holly.title]
  expect lessons_shown(tab) == ["Trace the opening tro-wa"]
  for tool in ["Hedge", "Road"] {
    expect tab.is_disabled("Clear the land")
    tab.click(tool)
    drag_through(tab, [vec2(40, 72), vec2(40, 100)])
    expect tab.is_enabled("Clear the land")
    clear_the_land(tab)
  }
}

test "a new flock begins in year 1, on the same hedges and road" {
  set_time_limit(10m)
  tab = open_paused()
  start_a_new_flock(tab)
  expect tab.texts(css(".year")) == ["Year 1"] and timeline_years(tab) == (1, 1)
  expect land_shown(tab) == Set.of([true])
}

test "a new flock's owners are on their perches" {
  set_time_limit(10m)
  tab = open_paused()
  start_a_new_flock(tab)
  develop(tab)
  (world, perches) = (opening.world(), opening.landscape().perches)
  seen = List.filled_by(14, k => perches[k * 17]).filter(perch => is_in_the_open(perch, world))
  expect seen.size > 8
  for perch in seen {
    color = color_at(tab, perch)
    expect color.b < color.g < color.r < 170
  }
}

test "each question says what will go and what will stay, and the keyboard alone can agree" {
  set_time_limit(10m)
  tab = open_tab("/")
  tab.press_in("Clear the land", "enter")
  expect tab.has_text(question, "Every hedge and road will go, from today on")
  expect tab.has_text(question, "the phrases that you've taught will stay")
  tab.press("tab")
  tab.press("enter")
  expect tab.is_disabled("Clear the land") and tab.texts(css(".year")) == ["Year 61"]

  // The page's shortcuts wait until the question has been answered.
  tab.press_in("New flock", "enter")
  expect tab.has_text(question, "Every bird will go")
  expect tab.has_text(question, "So will your diary and the timeline's years")
  expect tab.has_text(question, "The hedges and roads will stay")
  tab.press("r")
  tab.press("tab")
  tab.press("enter")
  expect tab.texts(css(".year")) == ["Year 1"]
  expect tool_in_hand(tab) == ["Listen"]
}

test "each question fits a phone, and a finger can answer it" {
  set_time_limit(10m)
  tab = open_on_a_phone(360, 740)
  for (button, agree) in [("Clear the land", "Clear it"), ("New flock", "Start again")] {
    for answer in ["Cancel", agree] {
      expect tab.is_enabled(button) and tab.texts(css(".year")) == ["Year 61"]
      tab.tap(button)
      expect is_inside(tab.bounding_box(question), window_of(360, 740))
      tab.tap(answer)
    }
  }

  expect tab.is_disabled("Clear the land") and tab.texts(css(".year")) == ["Year 1"]
}

test "going on from year 61 asks first, and then takes back a lesson and a clearing" {
  set_time_limit(10m)
  tab = open_paused()
  teach_at(tab, near_holly)
  clear_the_land(tab)
  run_into(tab, 72)
  for answer in ["escape", "Go on"] {
    choose_year(tab, 71)
    expect tab.texts(css(".dialects h3")) == ["Commonest of 47 songs in year 71"]
    expect diary_lines(tab)[1].ends_with("| 90 whole, 0 in part")
    choose_year(tab, 61)
    tab.click("Go on from here")
    expect tab.has_text(question, "The later years will go, for good")
    expect tab.has_text(question, "your work from year 61 on")
    if answer == "escape" { tab.press(answer) } else { tab.click(answer) }
  }

  expect timeline_stop(tab) == "Today" and timeline_years(tab) == (1, 61)
  expect tab.attribute("Pause", "aria-pressed") == "true" and tab.is_focused(slider)
  expect diary_lines(tab).is_empty()
  expect tab.is_disabled("Go on from here") and tab.is_enabled("Hedge")
  expect land_shown(tab) == Set.of([true])
  run_into(tab, 71)
  expect is_untouched_year_71(tab)
}

test "the past waits while the question is open, and plays on if the answer is no" {
  set_time_limit(10m)
  tab = open_paused()
  tab.set_frame_rate(4)
  choose_year(tab, 50)
  tab.click("Faster")
  for answer in ["Cancel", "Go on"] {
    wait(500ms)
    year = tab.texts(css(".year"))
    tab.click("Go on from here")
    wait(3s)
    tab.click(answer)
    expect tab.texts(css(".year")) == year
    expect tab.attribute(if answer == "Cancel" { "Faster" } else { "Pause" }, "aria-pressed")
      == "true"
  }

  expect timeline_years(tab) == (1, 60)
}
