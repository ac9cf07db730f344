import random

fn hedged(pairs: [(Territory, Territory)]) -> Land {
  Land { hedges: Set.of(pairs.map(((one, other)) => border_between(one, other))) }
}

test "a hedge parts two territories from both sides" {
  land = hedged([(17, 18)])
  expect land.neighbors(17) == [34, 33, 16, 1, 2]
  expect not land.neighbors(18).has(17)
}

test "open land has nineteen territories within two hops" {
  expect Land {}.within_reach(100, 2).size == 19
}

test "the way to a hedged neighbor leads around the hedge" {
  expect hedged([(0, 1)]).within_reach(0, 2).has(Reach { territory: 1, hops: 2, first_hop: 16 })
}

test "nothing is within reach of a territory that's hedged all round" {
  expect hedged([(0, 1), (0, 16)]).within_reach(0, 5).map(reach => reach.territory) == [0]
}

test "all that's within reach is found, by the fewest hops" (seed: u32, thickness: u8) {
  var rng = random.new(seed)
  land = Land { hedges: Set.of(territories.all_borders().filter(_ => rng.below(400) < thickness)) }
  start = rng.below(territories.count)
  found = land.within_reach(start, 3)

  var flooded: List<Territory> = [start]
  for hops in 0..=3 {
    expect found.filter(it => it.hops <= hops).map(it => it.territory).sorted() == flooded
    flooded = Set.of(flooded + flooded.flat_map(it => land.neighbors(it))).keys().sorted()
  }

  // The first hop leaves a bird one hop nearer.
  for reach in found[1..] {
    onward = land.within_reach(reach.first_hop, reach.hops - 1)
    expect onward.any(it => it.territory == reach.territory)
  }
}
