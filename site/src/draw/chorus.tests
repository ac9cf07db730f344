test "about a dozen birds sing at a time, and never two neighbors" (milliseconds: u32) {
  time = Time { day: 0, seconds: F64(milliseconds) / 1000 }
  singers = territories.all().filter(territory => song_progress(territory, time) is not none)
  expect 9 <= singers.size <= 16
  expect singers.all(singer => not territories.adjoining(singer).any(other => singers.has(other)))
}
