// The land as the birds know it: which borders are hedged, and which territories are noisy.
import ./territories { Border, Territory, adjoining, border_between }

pub data Land { hedges: Set<Border> = Set(), noisy: Set<Territory> = Set() }

pub fn Land.is_hedged(self, one: Territory, other: Territory) -> Bool {
  claim result == any hedge in @hedges {
    (hedge.first == one and hedge.second == other) or (hedge.first == other and hedge.second == one)
  }

  @hedges.has(border_between(one, other))
}

// The territories that can be heard from this one, and flown to. A hedge stops both.
pub fn Land.neighbors(self, territory: Territory) -> List<Territory> {
  claim every other: Territory {
    result.has(other) == (adjoining(territory).has(other) and not @is_hedged(territory, other))
  }

  // None counts twice toward a song's score.
  claim every other: Territory { result.count(it => it == other) <= 1 }

  adjoining(territory).filter(other => not @is_hedged(territory, other))
}

// A territory within reach, how many hops away it is, and the first of those hops.
pub data Reach { territory: Territory, hops: Size, first_hop: Territory }

// Everywhere that's at most `most_hops` from `start`, nearest first, beginning with `start` itself.
pub fn Land.within_reach(self, start: Territory, most_hops: Size) -> List<Reach> {
  // No way leads through a hedge: each place is a neighbor of one that's a hop nearer.
  claim result.size > 0 and result[0] == Reach { territory: start, hops: 0, first_hop: start }
  claim @are_ways_from(start, result, most_hops)
  claim @are_on_the_side_of(start, result)

  var found: List<Reach> = [Reach { territory: start, hops: 0, first_hop: start }], next = 0
  while next < found.size and found[next].hops < most_hops {
    invariant @are_ways_from(start, found, most_hops) and @are_on_the_side_of(start, found)

    from = found[next]
    for territory in @neighbors(from.territory) {
      if found.any(reach => reach.territory == territory) { continue }
      first_hop = if from.hops == 0 { territory } else { from.first_hop }
      found.push(Reach { territory, hops: from.hops + 1, first_hop })
    }

    next += 1
  }

  found
}

spec fn Land.are_ways_from(self, start: Territory, found: [Reach], most_hops: Size) -> Bool {
  every reach in found {
    if reach.hops == 0 {
      reach.territory == start
    } else {
      reach.hops <= most_hops and @neighbors(start).has(reach.first_hop) and any nearer in found {
        nearer.hops == reach.hops - 1 and @neighbors(nearer.territory).has(reach.territory)
      }
    }
  }
}

// Whether hedges and the sea shut these territories off from all the others.
pub spec fn Land.encloses(self, side: Set<Territory>) -> Bool {
  every inside in side {
    every other in adjoining(inside) { side.has(other) or @is_hedged(inside, other) }
  }
}

spec fn Land.are_on_the_side_of(self, start: Territory, found: [Reach]) -> Bool {
  every side: Set<Territory> {
    if side.has(start) and @encloses(side) {
      every reach in found { side.has(reach.territory) }
    }
  }
}
