// What the pointer does to the map.
import shading { Vec2 }
import extra/gestures { Motion, Pointers }
import ../history/diary { Groundwork }
import ../map/atlas
import ../map/landscape { Landscape }
import ./life
import ./listening
import ./selection
import ./teaching
import ./viewport

pub table Tool | label: Str | key: Str | hint: Str {
  listen       | "Listen"   | "l"      | "Touch a bird, or any phrase that it sings, to see the path by which it arrived."
  hedge        | "Hedge"    | "h"      | "Drag to plant a hedge. Songs and young birds can't cross it."
  road         | "Road"     | "r"      | "Drag to lay a road. Its noise masks the low notes, which are blue and violet."
  gap          | "Gap"      | "g"      | "Drag over a hedge or a road to open a gap in it."
  teach        | "Teach"    | "t"      | "Compose a phrase, and touch a young bird to teach it. Adults never change their songs."
}

// With any other tool, a drag moves the map.
pub fn Tool.draws(self) -> Bool { self is :hedge | :road | :gap }

// The past can only be listened to.
pub fn is_available(wanted: Tool) -> Bool { wanted == :listen or not life.is_past }

pub var tool = Tool.listen

tested claim is_available(@tool)

// A trace invites touches on the map, which with another tool would change the land.
tested claim @tool == :listen or (selection.bird is none and selection.lesson is none)

// The keyboard's marker is put away when the pointer moves, unless Shift is held to drag with it.
pub var marker: Vec2? = none
live is_on_keys = @marker is not none

// These are pixels, since the map can be zoomed under a pointer that stays still. `held` is where
// the pointer that's down last touched or dragged.
var mouse: (F64, F64)? = none
var held = (0.0, 0.0)

// Where the marker, or else a mouse, is on the map.
pub live cursor: Vec2? = if @is_on_keys {
  @marker
} else {
  @mouse.map(((x, y)) => viewport.lens.to_map(x, y))
}

// The line that's being drawn. A drag has more than one if the map slips under its pointer.
pub var stroke: List<Vec2> = []

// Whether that drag, and that line of it, have changed anything yet.
var has_drawn = false
var has_line_drawn = false

// The map has slipped if it moves by more than this many of its units, and the pointer then has to
// move this many pixels to draw again.
const slip: F32 = 0.1
const tremor = 6.0

// Until Shift is let go, nothing else may work on the map, or Undo would find that drag in halves.
live is_dragging_by_keys = @is_on_keys and not @stroke.is_empty()

// No pixel stands for a place on the map until the map has been drawn.
tested claim viewport.is_measured or (@cursor is none and @stroke.is_empty())

var pointers = Pointers()

// A stroke ends with its drag, or the next drag would draw all the way from there.
tested claim @stroke.is_empty() or @is_on_keys or @pointers.count() > 0

// The finger that's lifted last from a pinch mustn't start to draw.
var is_pinching = false

// A trace fades the map, so it's put away to make room for any other work.
pub fn choose(chosen: Tool) {
  if not is_available(chosen) { return }
  if chosen != @tool { drop_stroke() }
  @tool = chosen
  listening.hover(none)
  if chosen != :listen { selection.clear() }
}

pub fn press(event: PointerEvent) {
  if event.button != 0 or not viewport.is_measured or @is_dragging_by_keys { return }
  @pointers.press(event)
  (@held, @is_pinching) = ((event.x, event.y), @pointers.count() > 1)
}

// Two fingers always move the map, whatever the tool.
pub fn move(event: PointerEvent) {
  is_about_to_drag = @is_on_keys and event.shift and @tool.draws() and @pointers.count() == 0
  if not viewport.is_measured or @is_dragging_by_keys or is_about_to_drag { return }
  @marker = none
  @mouse = if event.touch { none } else { (event.x, event.y) }
  aim()
  motion = @pointers.move(event) else return
  if @tool.draws() and not @is_pinching { return drag(motion) }
  (@stroke, @held) = ([], (motion.x, motion.y))
  follow(motion)
}

pub fn follow(motion: Motion) {
  viewport.follow(motion)
  aim()
}

pub fn lift(event: PointerEvent) {
  is_tap = @pointers.lift(event)
  end_pointer_stroke()
  if is_tap { tap(viewport.lens.to_map(event.x, event.y)) }
}

pub fn cancel(event: PointerEvent) {
  @pointers.cancel(event)
  end_pointer_stroke()
}

fn end_pointer_stroke() {
  if not @is_on_keys and @pointers.count() == 0 { @stroke = [] }
}

pub fn leave() {
  @mouse = none
  aim()
}

// Moves the keyboard's marker, which begins in the middle of the view. The map follows it.
pub fn steer(step: Vec2, is_dragging: Bool) {
  if not viewport.is_measured or @pointers.count() > 0 { return }
  from = @cursor else viewport.middle()
  to = (from + step).max(Vec2.zero()).min(atlas.size)
  @marker = to
  aim()
  viewport.bring_into_view(to)
  if is_dragging and @tool.draws() { draw(from, to) } else { end_key_stroke() }
}

pub fn end_key_stroke() {
  if @is_on_keys { @stroke = [] }
}

// What's left of a drag that's under way then draws nothing.
pub fn drop_stroke() {
  if not @stroke.is_empty() { (@stroke, @pointers) = ([], Pointers()) }
}

// If the marker is put away or out of view, this just shows it.
pub fn tap_marker() {
  claim before tap(place) { viewport.lens.shows(place) }

  if @is_dragging_by_keys { return }
  if @marker is some(place) and viewport.lens.shows(place) {
    tap(place)
  } else {
    steer(Vec2.zero(), is_dragging: false)
  }
}

// A key or a button zooms about a pointer that's drawing, so that it can carry on, or about the
// marker, so that it stays in view.
pub fn zoom_by(scale: F64) {
  if @tool.draws() and @pointers.count() > 0 {
    viewport.follow(Motion { x: @held.0, y: @held.1, scale })
  } else if @marker is some(place) {
    viewport.zoom_about(place, scale)
  } else {
    viewport.zoom_by(scale)
  }

  aim()
}

fn aim() {
  if @tool == :listen { listening.hover(@cursor) }
}

// Only the pointer's own motion draws. At the map's edge, even a zoom about it has to move the map.
fn drag(motion: Motion) {
  under = viewport.lens.to_map(@held.0, @held.1)
  if @stroke.last() is some(end) and (end - under).length() > slip {
    if (motion.x - @held.0).hypot(motion.y - @held.1) < tremor { return }
    (@stroke, @has_line_drawn) = ([under], false)
  }

  @held = (motion.x, motion.y)
  draw(@stroke.last() else under, viewport.lens.to_map(motion.x, motion.y))
}

fn draw(from: Vec2, to: Vec2) {
  if @stroke.is_empty() {
    (@stroke, @has_drawn, @has_line_drawn) = ([from], false, false)
  }

  @stroke.push(to)
  match @tool {
    :hedge => add_to_stroke(:hedges, (edit it) => it.plant_hedge(from, to))
    :road => add_to_stroke(:roads, (edit it) => {
      if @has_line_drawn { it.extend_road(to) } else { it.lay_road(@stroke) }
    })
    :gap => add_to_stroke(:gaps, (edit it) => it.cut_gap(from, to))
    :listen | :teach => {}
  }
}

fn add_to_stroke(kind: Groundwork, change: fn(edit Landscape)) {
  if life.reshape(kind, change, is_same_stroke: @has_drawn) {
    (@has_drawn, @has_line_drawn) = (true, true)
  }
}

pub fn tap(place: Vec2) {
  match @tool {
    :hedge => life.reshape(:hedges, (edit it) => it.plant_near(place))
    :gap => life.reshape(:gaps, (edit it) => it.cut_gap(place, place))
    :listen => {
      listening.touch(place)
      selection.drop_lesson()
    }
    :teach => if teaching.teach_near(place) { @tool = :listen }
    :road => {}
  }
}
