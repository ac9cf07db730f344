// Opening the page in a test, and finding things on it.
import shading { Vec2 }
import test_tabs { BrowserTab, css, open_blank_tab, wait }
import ../map/lens { Lens }

pub const canvas = css("canvas")
pub const slider = "Year shown"

// The opening of the commonest song in the notebook's list.
pub const first_listed_phrase = css(".dialects li:first-child .tile:first-child")

// Opens the page with its world standing still on the opening day. The GPU is slow in a test, so
// the page only draws when `develop` asks it to.
pub fn open_paused(
  width: Int = 1200,
  height: Int = 720,
  has_touch_screen: Bool = false,
) -> BrowserTab {
  tab = open_blank_tab()
  tab.add_gpu()
  if has_touch_screen { tab.add_touch_screen() }
  tab.resize(width, height)
  tab.visit("/")
  tab.set_gpu_drawing(false)
  if has_touch_screen { tab.tap("Pause") } else { tab.click("Pause") }
  wait(50ms)
  tab
}

// A phone's map begins zoomed in.
pub fn open_on_a_phone(width: Int, height: Int) -> BrowserTab {
  open_paused(width: width, height: height, has_touch_screen: true)
}

// The canvas's pixel for a place, while the whole map is shown.
pub fn on_screen(tab: BrowserTab, place: Vec2) -> (F64, F64) {
  box = tab.bounding_box(canvas)
  Lens { width: box.width, height: box.height }.to_screen(place)
}
