test "about a dozen birds sing at a time, and never two neighbors" (milliseconds: u32) {
  time = Time { day: 0, seconds: F64(milliseconds) / 1000 }
  singers = territories.all().filter(territory => song_progress(territory, time) is not none)
  expect 9 <= singers.size <= 16
  expect singers.all(singer => not territories.adjoining(singer).any(other => singers.has(other)))
}

test "each bird begins its song once in a round" {
  moments = List.filled_by(811, tenth => Time { day: 0, seconds: F64(tenth) / 10 })
  for territory in territories.all() {
    expect List
        .filled_by(810, k => has_begun(territory, moments[k], moments[k + 1]))
        .count(it => it)
      == 1
  }
}
