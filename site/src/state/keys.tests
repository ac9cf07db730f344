import test_tabs { css, open_tab }

with test_tabs

test "keys choose a tool, pause, and put a trace away" {
  set_time_limit(10m)
  tab = open_tab("/")
  tab.press("r")
  expect tab.texts(css(".tools [aria-pressed=true]")) == ["Road"]
  expect tab.texts(css(".hint")) == [Tool.road.hint]

  tab.press("p")
  expect tab.attribute("Pause", "aria-pressed") == "true"
  tab.press("p")
  expect tab.attribute("Play", "aria-pressed") == "true"

  tab.click(css(".dialects li:first-child .tile:first-child"))
  expect tab.count(css(".story")) == 1
  tab.press("escape")
  expect tab.count(css(".story")) == 0
}
