// The territories lie in a honeycomb. They're numbered in rows from the top left, and each odd row
// is shifted half a territory to the right.

pub const columns = 16
pub const rows = 14
pub const count = columns * rows

pub type Territory = Int where 0 <= it < count

pub fn all() -> List<Territory> { List.filled_by(count, k => k) }

// The sides go clockwise. An odd row's diagonal neighbors are one column further right than an even
// row's.
pub table Side | down: Int | right_if_even: Int | right_if_odd: Int {
  east         | 0         | 1                  | 1
  south_east   | 1         | 0                  | 1
  south_west   | 1         | -1                 | 0
  west         | 0         | -1                 | -1
  north_west   | -1        | -1                 | 0
  north_east   | -1        | 0                  | 1
}

pub fn per_side<T>(make: fn(Side) -> T) -> [T; 6] {
  [
    make(:east), make(:south_east), make(:south_west), make(:west), make(:north_west),
    make(:north_east),
  ]
}

// A place in the honeycomb, which may be beyond the edge of the map.
pub data Cell { column: Int, row: Int }

pub fn cell_of(territory: Territory) -> Cell {
  Cell { column: territory % columns, row: territory / columns }
}

pub fn Cell.beside(self, side: Side) -> Cell {
  right = if @row.floor_mod(2) == 0 { side.right_if_even } else { side.right_if_odd }
  Cell { column: @column + right, row: @row + side.down }
}

pub fn Cell.territory(self) -> Territory? {
  if 0 <= @column < columns and 0 <= @row < rows { @row * columns + @column } else { none }
}

pub fn neighbor(territory: Territory, side: Side) -> Territory? {
  cell_of(territory).beside(side).territory()
}

// Whether two territories share a side, going by where they lie and not by the table of sides.
// `across` is measured in half territories.
pub spec fn are_side_by_side(one: Territory, other: Territory) -> Bool {
  (row, other_row) = (one / columns, other / columns)
  across = (one % columns * 2 + row % 2 - (other % columns * 2 + other_row % 2)).abs()
  (row == other_row and across == 2) or ((row - other_row).abs() == 1 and across == 1)
}

pub fn adjoining(territory: Territory) -> List<Territory> {
  claim every other: Territory {
    result.count(it => it == other) == if are_side_by_side(territory, other) { 1 } else { 0 }
  }

  Side.all.filter_map(side => neighbor(territory, side))
}

// The line between two territories, which is the same from either side.
pub data Border { first: Territory, second: Territory } where first <= second

pub fn border_between(one: Territory, other: Territory) -> Border {
  Border { first: min(one, other), second: max(one, other) }
}

pub fn all_borders() -> List<Border> {
  var borders = List<Border>()
  for first in 0..count {
    for second in adjoining(first) {
      if first < second { borders.push(Border { first, second }) }
    }
  }

  borders
}
