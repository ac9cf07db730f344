import ./songbook { song_spelled }

fn likeness_of(one: Str, other: Str, is_noisy: Bool = false) -> Int {
  song_spelled(one).likeness(song_spelled(other), is_noisy)
}

expect spell(song_spelled("zoo-tree wa-we chi-so").tune()) == "zoo-tree wa-we chi-so"

test "songs are alike by the syllables that they have in the same places" {
  expect likeness_of("zoo-tree wa-we chi-so", "zoo-tree wa-we chi-so") == 6
  expect likeness_of("zoo-tree wa-we chi-so", "zoo-tri za-we chi-so") == 4
  expect likeness_of("zoo-tree wa-we chi-so", "tree-zoo chi-so wa-we") == 0
}

test "low notes count for nothing beside a road" {
  expect likeness_of("zoo-tree wa-we chi-so", "zoo-tree wa-we chi-so", is_noisy: true) == 4
}
