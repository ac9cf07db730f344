// Opening the page in a test, and finding things on it.
import shading { Vec2 }
import test_tabs { BrowserTab, css, open_blank_tab, wait }
import ../map/lens { Lens }

pub const canvas = css("canvas")
pub const slider = "Year shown"

// The opening of the commonest song in the notebook's list.
pub const first_listed_phrase = css(".dialects li:first-child .tile:first-child")

// Opens the page with its world standing still on the opening day. The GPU is slow in a test, so
// the page only draws when `develop` asks it to.
pub fn open_paused(has_touch_screen: Bool = false) -> BrowserTab {
  tab = open_blank_tab()
  tab.add_gpu()
  if has_touch_screen { tab.add_touch_screen() }
  tab.resize(1200, 720)
  tab.visit("/")
  tab.set_gpu_drawing(false)
  tab.click("Pause")
  wait(50ms)
  tab
}

pub fn on_screen(tab: BrowserTab, place: Vec2) -> (F64, F64) {
  box = tab.bounding_box(canvas)
  Lens { width: box.width, height: box.height }.to_screen(place)
}
