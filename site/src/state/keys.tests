import test_tabs { css, open_tab }
import ../looking { canvas, open_paused }

with test_tabs

test "keys choose a tool, pause, and put a trace away" {
  set_time_limit(10m)
  tab = open_tab("/")
  tab.press("r")
  expect tab.texts(css(".tools [aria-pressed=true]")) == ["Road"]
  expect tab.texts(css(".hint")) == [Tool.road.hint]

  tab.press("p")
  expect tab.attribute("Pause", "aria-pressed") == "true"
  tab.press("p")
  expect tab.attribute("Play", "aria-pressed") == "true"

  tab.click(css(".dialects li:first-child .tile:first-child"))
  expect tab.count(css(".story")) == 1
  tab.press("escape")
  expect tab.count(css(".story")) == 0
}

test "a bird on the map can be touched with the keyboard" {
  set_time_limit(10m)
  tab = open_paused()
  tab.press_in(canvas, "right")
  tab.press("enter")
  expect tab.count(css(".bird")) == 1
}
