// The mouse and the fingers, which tap, drag, and move the map.
import extra/gestures { Motion, Pointers }
import ./cursor
import ./dragging
import ./marker
import ./tools
import ./viewport

// The map has slipped if it moves by more than this many of its units, and the pointer then has to
// move this many pixels to draw again.
const slip: F32 = 0.1
const tremor = 6.0

// These are pixels, since the map can be zoomed under a pointer that stays still. `held` is where
// the pointer that's down last touched or dragged.
pub var mouse: (F64, F64)? = none
pub var held = (0.0, 0.0)

var pressed = Pointers()

// The finger that's lifted last from a pinch mustn't start to draw.
var is_pinching = false

pub live is_down = @pressed.count() > 0

// A drag ends with its press, or the next would draw all the way from there.
tested claim dragging.hand != :pointer or @is_down

pub fn press(event: PointerEvent) {
  if event.button != 0 or not viewport.is_measured or dragging.hand == :keys { return }
  @pressed.press(event)
  (@held, @is_pinching) = ((event.x, event.y), @pressed.count() > 1)
}

// Two fingers always move the map, whatever the tool.
pub fn move(event: PointerEvent) {
  if not viewport.is_measured or gives_way_to_keys(event) { return }
  marker.put_away()
  @mouse = if event.touch { none } else { (event.x, event.y) }
  cursor.aim()
  motion = @pressed.move(event) else return
  if tools.tool.draws() and not @is_pinching { return draw(motion) }
  dragging.end(:pointer)
  @held = (motion.x, motion.y)
  cursor.move_view(motion)
}

// The marker is left alone from when Shift is pressed for a drag until it's let go.
fn gives_way_to_keys(event: PointerEvent) -> Bool {
  is_about_to_drag =
    marker.place is not none and event.shift and tools.tool.draws() and not @is_down
  dragging.hand == :keys or is_about_to_drag
}

// Only the pointer's own motion draws. At the map's edge, even a zoom about it has to move the map.
fn draw(motion: Motion) {
  under = viewport.lens.to_map(@held.0, @held.1)
  if dragging.latest_place() is some(end) and (end - under).length() > slip {
    if (motion.x - @held.0).hypot(motion.y - @held.1) < tremor { return }
    dragging.begin_line(under)
  }

  @held = (motion.x, motion.y)
  from = dragging.latest_place() else under
  dragging.draw(:pointer, from, viewport.lens.to_map(motion.x, motion.y))
}

pub fn lift(event: PointerEvent) {
  is_tap = @pressed.lift(event)
  if not @is_down { dragging.end(:pointer) }
  if is_tap { tools.tap(viewport.lens.to_map(event.x, event.y)) }
}

pub fn cancel(event: PointerEvent) {
  @pressed.cancel(event)
  if not @is_down { dragging.end(:pointer) }
}

pub fn leave() {
  @mouse = none
  cursor.aim()
}

pub fn forget_presses() { @pressed = Pointers() }
