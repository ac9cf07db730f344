// The keyboard's shortcuts, and the keys that work on the map.
import shading { Vec2, vec2 }
import extra/gestures
import widgets/shortcuts { Command, Listener }
import ./cursor
import ./dragging
import ./life
import ./marker
import ./selection
import ./tools { Tool }
import ./undoing
import ./viewport

type Action = choose(Tool) | undo | pause | close

var listener = Listener()

live commands = Tool.all.map(tool => Command {
  id: Action.choose(tool),
  label: tool.label,
  keys: tool.key,
})
  + [
    Command { id: Action.undo, label: "Undo", keys: "mod+z" },
    Command { id: Action.pause, label: "Pause or play", keys: "p" },
    Command { id: Action.close, label: "Put the trace away", keys: "escape" },
  ]

pub fn press(event: KeyEvent) {
  chosen = @listener.press(event, @commands) else return
  match chosen {
    :choose(tool) => tools.choose(tool)
    :undo => undoing.undo()
    :pause => life.set_pace(if life.pace == :paused { :gentle } else { :paused })
    :close => selection.clear()
  }
}

// In map units. That's fine enough to reach any young bird.
const marker_step: F32 = 2

table arrow(key: Str) -> Vec2? {
  "ArrowLeft"  => vec2(-1, 0)
  "ArrowRight" => vec2(1, 0)
  "ArrowUp"    => vec2(0, -1)
  "ArrowDown"  => vec2(0, 1)
  else         => none
}

// The arrows move a marker, and drag with it while Shift is held. Enter or Space touches the map.
pub fn press_on_map(event: KeyEvent) {
  if event.ctrl or event.alt or event.meta { return }
  if arrow(event.key) is some(way) {
    event.prevent_default()
    return marker.steer(way * marker_step, is_dragging: event.shift)
  }

  if event.key is "Enter" | " " {
    event.prevent_default()
    if not event.repeat { marker.tap() }
  } else if gestures.key(event, viewport.lens.width, viewport.lens.height) is some(motion) {
    cursor.zoom_by(motion.scale)
  }
}

pub fn lift_on_map(event: KeyEvent) {
  if not event.shift { dragging.end(:keys) }
}
