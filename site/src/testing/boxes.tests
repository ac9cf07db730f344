// Whether one box fits in another. `slack` is how many pixels it may stick out by.
import test_tabs { BoundingBox }

pub fn window_of(width: F64, height: F64) -> BoundingBox {
  BoundingBox { x: 0, y: 0, width, height }
}

pub fn is_inside(box: BoundingBox, frame: BoundingBox, slack: F64 = 0) -> Bool {
  fits_across(box, frame, slack: slack)
    and box.y >= frame.y - slack
    and box.y + box.height <= frame.y + frame.height + slack
}

// It may be scrolled out of view above or below.
pub fn fits_across(box: BoundingBox, frame: BoundingBox, slack: F64 = 0) -> Bool {
  box.x >= frame.x - slack and box.x + box.width <= frame.x + frame.width + slack
}
