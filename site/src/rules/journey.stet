// A journey is a list of territories, each of which is next to the one before.
import ./territories { Territory }

pub fn without_loops(journey: [Territory]) -> List<Territory> {
  var way = List<Territory>()
  for place in journey {
    if way.find(place) is some(earlier) { way.truncate(earlier) }
    way.push(place)
  }

  way
}

// The rest of a journey from one of its places, leaving out any loops.
pub fn way_from(start: Territory, journey: [Territory]) -> List<Territory> {
  without_loops(journey[(journey.find(start) else panic("the bird has never been there"))..])
}

expect way_from(0, [0, 1, 2, 18, 2, 1, 17]) == [0, 1, 17]
expect way_from(18, [0, 1, 2, 18, 2, 1, 17]) == [18, 2, 1, 17]
expect way_from(17, [0, 1, 2, 18, 2, 1, 17]) == [17]
