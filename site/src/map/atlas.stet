// Where each territory lies on the map. The honeycomb is bent and shaken so that it looks like old
// fields. Places are in map units, and homes are about ten apart.
import shading { Vec2, noise, random, vec2 }
import ../rules/territories { Border, Cell, Side, Territory, cell_of, per_side }

pub const size: Vec2 = vec2(180, 138)

const spacing: Vec2 = vec2(10, 8.8)

// How far out to sea a touch still counts as being on land.
const shallows: F32 = 2.5

const homes: List<Vec2> = territories.all().map(territory => center_of(cell_of(territory)))
const outlines: List<[Vec2; 6]> = territories.all().map(survey)

// Where a territory's owner perches.
pub fn home(territory: Territory) -> Vec2 { homes[territory] }

// A territory's corners, clockwise. Its side k runs from corner k to the next one.
pub fn outline(territory: Territory) -> [Vec2; 6] { outlines[territory] }

pub fn ends_of(border: Border) -> (Vec2, Vec2) {
  side = Side.all.find_where(it => territories.neighbor(border.first, it) == border.second)
    else panic("the territories don't adjoin")
  corners = outline(border.first)
  (corners[side], corners[(side + 1) % 6])
}

// The territory that a point is in, or is just off the shore of. Near a border this needn't be the
// one with the nearest home, which may be on the far side of a hedge.
pub fn territory_at(point: Vec2) -> Territory? {
  deepest = try territories.all().max_by(territory => depth_in(territory, point))
  if depth_in(deepest, point) > -shallows { deepest } else { none }
}

// Draws a point toward a territory's home, if need be, until it's at least `margin` inside the
// borders. Every home is at least 2.0 inside.
pub fn kept_inside(territory: Territory, point: Vec2, margin: F32) -> Vec2 {
  var kept = point
  for side in 0..6 {
    (corner, inward) = side_of(territory, side)
    (depth, home_depth) = (inward.dot(kept - corner), inward.dot(home(territory) - corner))
    if depth < margin {
      kept = kept.mix(home(territory), (margin - depth) / (home_depth - depth))
    }
  }

  kept
}

// How far a point is inside a territory's borders. It's negative for one that's outside.
pub fn depth_in(territory: Territory, point: Vec2) -> F32 {
  var depth = size.x
  for side in 0..6 {
    (corner, inward) = side_of(territory, side)
    depth = min(depth, inward.dot(point - corner))
  }

  depth
}

// Where a side begins, and the direction that leads from it into the territory.
fn side_of(territory: Territory, side: Int) -> (Vec2, Vec2) {
  corners = outline(territory)
  (corners[side], (corners[(side + 1) % 6] - corners[side]).normalize_or_zero().perpendicular())
}

fn survey(territory: Territory) -> [Vec2; 6] {
  cell = cell_of(territory)
  per_side(side => {
    corner_between(cell, cell.beside(side), cell.beside(Side.all[(Int(side) + 5) % 6]))
  })
}

// A corner is midway between the three homes that meet there. One that would jut out to sea is
// pulled in.
fn corner_between(own: Cell, one: Cell, other: Cell) -> Vec2 {
  beyond = center_of(one) + center_of(other)
  juts_out = one.territory() is none and other.territory() is none
  if juts_out { center_of(own).mix(beyond / 2, 0.56) } else { (center_of(own) + beyond) / 3 }
}

fn center_of(cell: Cell) -> Vec2 {
  stagger = F32(cell.row.floor_mod(2)) * 0.5 - 0.25
  middle = vec2(F32(territories.columns - 1), F32(territories.rows - 1)) / 2
  even = (vec2(F32(cell.column) + stagger, F32(cell.row)) - middle) * spacing

  seed = (cell.row + 1) * 200 + (cell.column + 1) * 2
  shake = (vec2(random(seed), random(seed + 1)) - 0.5) * 3.4
  bend = (vec2(noise(even / 38 + 11), noise(even / 38 + 47)) - 0.5) * 9
  size / 2 + round_off(even) + bend + shake
}

// Pulls in the corners of the map.
fn round_off(offset: Vec2) -> Vec2 {
  share = offset / size * 2
  offset * vec2(1.03 - share.y * share.y * 0.13, 1.03 - share.x * share.x * 0.15)
}
