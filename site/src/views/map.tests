import test_tabs { css }
import ../map/lens { Lens }
import ../testing/acting { choose_year }
import ../testing/page { canvas, open_paused }

with test_tabs

test "the corners that a singer's bubble avoids are where the label and the zoom buttons lie" {
  set_time_limit(10m)
  tab = open_paused()
  choose_year(tab, 61)
  map = tab.bounding_box(canvas)
  whole = Lens { width: map.width, height: map.height }

  // The label's width goes by the machine's fonts, so it only has to fit, give or take its padding.
  label = tab.bounding_box(css(".past-label"))
  label_corner = whole.to_map(label.x + label.width - 14, label.y)
  expect label_corner.x < lens.label_right and label_corner.y > lens.covered_below

  // The buttons' corner is rounded to whole units.
  buttons = ["Zoom in", "Zoom out", "Show all"].map(button => tab.bounding_box(button))
  first = buttons.min_by(box => box.x) else panic("there are no buttons")
  corner = whole.to_map(first.x, first.y)
  expect (corner.x - lens.buttons_left).abs() < 1 and 0 <= corner.y - lens.covered_below < 1
}
