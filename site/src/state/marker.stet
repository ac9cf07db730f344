// The keyboard's marker, which taps and drags as a pointer does.
import shading { Vec2 }
import ../map/atlas
import ./cursor
import ./dragging
import ./pointer
import ./tools
import ./viewport

// This is none while it's put away.
pub var place: Vec2? = none

tested claim dragging.hand != :keys or @place is not none

pub fn put_away() { @place = none }

// It sets off from the mouse, or else from the middle of the view. The map follows it.
pub fn steer(step: Vec2, is_dragging: Bool) {
  if not viewport.is_measured or pointer.is_down { return }
  from = cursor.place else viewport.middle()
  to = (from + step).max(Vec2.zero()).min(atlas.size)
  @place = to
  cursor.aim()
  viewport.bring_into_view(to)
  if is_dragging and tools.tool.draws() {
    dragging.draw(:keys, from, to)
  } else {
    dragging.end(:keys)
  }
}

// If it's put away or out of view, this just shows it.
pub fn tap() {
  claim before tools.tap(tapped) { viewport.lens.shows(tapped) }

  // A tap is a piece of work, so Undo would find the drag in halves.
  if dragging.hand == :keys { return }
  if @place is some(place) and viewport.lens.shows(place) {
    tools.tap(place)
  } else {
    steer(Vec2.zero(), is_dragging: false)
  }
}
