fn hedged(pairs: [(Territory, Territory)]) -> Land {
  Land { hedges: Set.of(pairs.map(((one, other)) => border_between(one, other))) }
}

test "a hedge parts two territories from both sides" {
  land = hedged([(17, 18)])
  expect land.neighbors(17) == [34, 33, 16, 1, 2]
  expect not land.neighbors(18).has(17)
}

test "open land has nineteen territories within two hops" {
  expect Land {}.within_reach(100, 2).size == 19
}

test "the way to a hedged neighbor leads around the hedge" {
  expect hedged([(0, 1)]).within_reach(0, 2).has(Reach { territory: 1, hops: 2, first_hop: 16 })
}

test "nothing is within reach of a territory that's hedged all round" {
  expect hedged([(0, 1), (0, 16)]).within_reach(0, 5).map(reach => reach.territory) == [0]
}
