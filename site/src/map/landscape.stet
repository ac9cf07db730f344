// The hedges and roads that have been drawn. Hedges snap to the borders of territories, so that
// it's plain which birds are on which side.
import shading { Vec2 }
import ../rules/land { Land }
import ../rules/territories { Border }
import ./atlas
import ./geometry { distance_to_line, lines_cross }
import ./perching { perch_in }
import ./roads { Road }

// How far from the pointer a gap is cut.
pub const gap_radius: F32 = 4

const borders: List<Border> = territories.all_borders()

// `perches` has the spot where each territory's owner sits, which is its home unless a road is
// there.
pub type Landscape {
  pub readonly hedges: Set<Border> = Set(),
  pub readonly roads: List<Road> = [],
  pub readonly perches: List<Vec2> = territories.all().map(atlas.home),
}

pub fn Landscape.new() -> Landscape { Landscape {} }

pub fn Landscape.is_bare(self) -> Bool { @hedges.size == 0 and @roads.is_empty() }

// What all of this means to a sparrow.
pub fn Landscape.land(self) -> Land {
  noisy = territories.all().filter(it => @roads.any(road => road.is_loud_at(atlas.home(it))))
  Land { hedges: @hedges, noisy: Set.of(noisy) }
}

// Plants a hedge between each two homes that the stroke parts. Those borders join up into a line,
// and it leaves a gap wherever there's a road.
pub fn Landscape.plant_hedge(edit self, from: Vec2, to: Vec2) {
  for border in borders {
    homes = (atlas.home(border.first), atlas.home(border.second))
    if lines_cross((from, to), homes) and not @has_road_over(border) { @hedges.add(border) }
  }
}

// Plants just the border that's nearest, which mends a gap.
pub fn Landscape.plant_near(edit self, place: Vec2) {
  nearest = borders.min_by(border => distance_to(border, place)) else return
  if distance_to(nearest, place) < gap_radius and not @has_road_over(nearest) {
    @hedges.add(nearest)
  }
}

// A route that's too short for any tarmac changes nothing.
pub fn Landscape.lay_road(edit self, route: [Vec2]) {
  road = Road.along(route) else return
  stretches = road.stretches()
  @roads.push(road)
  @make_way_for(stretches)
}

// Carries on the newest road. The land may have been cleared in the middle of its drag.
pub fn Landscape.extend_road(edit self, goal: Vec2) {
  if @roads.is_empty() { return }
  edit road = @roads[@roads.size - 1]
  laid_already = road.points.size - 1
  road.extend_toward(goal)
  stretches = road.stretches()
  @make_way_for(stretches[laid_already..])
}

// A road breaks through the hedges in its way, and owners step aside for it.
fn Landscape.make_way_for(edit self, stretches: [(Vec2, Vec2)]) {
  for stretch in stretches {
    @hedges.retain(border => not lines_cross(stretch, atlas.ends_of(border)))
  }

  @move_perches()
}

pub fn Landscape.cut_gap(edit self, from: Vec2, to: Vec2) {
  @roads = @roads.flat_map(road => road.cut(from, to, gap_radius))
  @hedges.retain(border => {
    (start, end) = atlas.ends_of(border)
    distance_to_line(start.mix(end, 0.5), from, to) > gap_radius
  })

  @move_perches()
}

fn Landscape.move_perches(edit self) {
  stretches = @roads.flat_map(Road.stretches)
  @perches = territories.all().map(territory => perch_in(territory, stretches))
}

fn Landscape.has_road_over(self, border: Border) -> Bool {
  @roads.any(road => road.stretches().any(stretch => lines_cross(stretch, atlas.ends_of(border))))
}

fn distance_to(border: Border, place: Vec2) -> F32 {
  (start, end) = atlas.ends_of(border)
  distance_to_line(place, start, end)
}
