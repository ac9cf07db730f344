// A drag is one sweep of Hedge, Road or Gap over the map, and Undo takes it back whole. It begins
// with its first move, and lasts until the hand that makes it lets go. There's one at a time.
import shading { Vec2 }
import ../history/diary { Groundwork }
import ../map/landscape { Landscape }
import ./life
import ./pointer
import ./tools

pub type Hand = pointer | keys

// `has_changed_land` says that Undo already has this drag, so its later moves join that work.
// `line` is its latest, since it begins another whenever the map slips under its pointer.
data Drag { hand: Hand, has_changed_land: Bool = false, line: Line }

// With Road, a line has no road of its own to extend until it's long enough for some tarmac.
data Line { points: List<Vec2>, has_a_road: Bool = false }

var drag: Drag? = none

// Who is dragging, if anyone is.
pub live hand = @drag?.hand

pub fn latest_line() -> List<Vec2> { @drag?.line.points else [] }

pub fn latest_place() -> Vec2? { try @drag?.line.points.last() }

// Begins a drag, or carries on with the one that's under way.
pub fn draw(by: Hand, from: Vec2, to: Vec2) {
  if @drag is none { @drag = Drag { hand: by, line: Line { points: [from] } } }
  if edit @drag is some(drag) { drag.extend(from, to) }
}

// Nothing is drawn between the last line and this one.
pub fn begin_line(place: Vec2) {
  if edit @drag is some(drag) { drag.line = Line { points: [place] } }
}

// A hand only ends its own drag.
pub fn end(by: Hand) {
  if @hand == by { @drag = none }
}

// Ends a drag before its hand lets go. A pointer then draws nothing until it's pressed again.
pub fn cut_short() {
  by = @hand else return
  end(by)
  pointer.forget_presses()
}

fn Drag.extend(edit self, from: Vec2, to: Vec2) {
  @line.points.push(to)
  match tools.tool {
    :hedge => @reshape(:hedges, (edit it) => it.plant_hedge(from, to))
    :road if @line.has_a_road => @reshape(:roads, (edit it) => it.extend_road(to))
    :road => {
      route = copy @line.points
      @line.has_a_road = @reshape(:roads, (edit it) => it.lay_road(route))
    }
    :gap => @reshape(:gaps, (edit it) => it.cut_gap(from, to))
    :listen | :teach => {}
  }
}

// Returns whether this move changed anything.
fn Drag.reshape(edit self, kind: Groundwork, change: fn(edit Landscape)) -> ignorable Bool {
  is_changed = life.reshape(kind, change, is_same_stroke: @has_changed_land)
  if is_changed { @has_changed_land = true }
  is_changed
}
