import ../rules/world { World }

// The opening day's birds, with no years kept. The tests compare the page with this.
pub fn world() -> World {
  var opening = World(seed, landscape().land())
  opening.run(years_gone_by * days_per_year)
  opening
}
