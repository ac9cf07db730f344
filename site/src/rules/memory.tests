import ./song
import ./songbook { song_spelled, syllables_spelled }

// By this day nothing in the songbook is catchy.
const much_later = 5000

fn learning_on(day: Day) -> Learning { Learning { ring: 99, day, place: 0 } }

fn tutor_singing(ring: Ring, song: Song) -> Adult {
  Adult { ring, song, settled_on: 0, old_from: 0, journey: [0] }
}

fn memory_of(songs: [Song], edit rng: Rng) -> Memory {
  var memory = Memory()
  for ring, sung in songs {
    memory.listen(tutor_singing(ring, sung), learning_on(much_later), false, edit rng)
  }

  memory
}

fn three_songs() -> List<Song> {
  ["wa-wa we-we wi-wi", "za-za ze-ze zi-zi", "sa-sa se-se si-si"].map(song_spelled)
}

fn fresh_phrase(text: Str) -> Frozen<Phrase> {
  Frozen.of(Phrase.taught(syllables_spelled(text), learning_on(much_later)))
}

test "each practiced phrase is one that was heard in the same part of a song" (seed: u32) {
  var rng = random.new(seed), memory = memory_of(three_songs(), edit rng)
  memory.practice(much_later, edit rng)
  expect not memory.practiced.is_empty()
  for attempt in memory.practiced {
    for part in Part.all {
      expect memory.heard.any(known => known.song.phrase(part) == attempt.phrase(part))
    }
  }
}

test "a song can join fragments from all three tutors" {
  var rng = random.new(1), memory = memory_of(three_songs(), edit rng)
  memory.practice(much_later, edit rng)
  expect memory.practiced.any(
    attempt => Set.of(attempt.tune().map(sounds => sounds[0].shape)).size == 3
  )
}

test "a tutor who's heard twice counts once" {
  var rng = random.new(1), memory = memory_of(three_songs(), edit rng)
  memory.listen(tutor_singing(1, three_songs()[1]), learning_on(much_later), false, edit rng)
  expect memory.heard.map(known => known.tutor) == [0, 1, 2]
}

test "a catchy phrase is in every practiced song, until its fashion has passed" {
  var rng = random.new(1), songs = three_songs()
  songs[1] = songs[1].with_phrase(:ending, fresh_phrase("chee-chee"))
  var now = memory_of(songs, edit rng), later = copy now
  now.practice(much_later, edit rng)
  later.practice(2 * much_later, edit rng)
  expect now.practiced.all(attempt => song.spell(attempt.tune()).ends_with("chee-chee"))
  expect not later.practiced.all(attempt => song.spell(attempt.tune()).ends_with("chee-chee"))
}

test "a taught phrase is in every song, whether it comes before practice or after" (
  seed: u32,
  is_early: Bool,
) {
  var rng = random.new(seed), memory = memory_of(three_songs(), edit rng)
  if is_early { memory.accept(:opening, fresh_phrase("troo-tree")) }
  memory.practice(much_later, edit rng)
  if not is_early { memory.accept(:opening, fresh_phrase("troo-tree")) }
  expect not memory.practiced.is_empty()
  expect memory.practiced.all(attempt => song.spell(attempt.tune()).starts_with("troo-tree "))
}

test "forgetting a taught phrase brings back the songs that it had made the same" (
  seed: u32,
  part: Part,
) {
  var rng = random.new(seed), memory = memory_of(three_songs(), edit rng)
  memory.practice(much_later, edit rng)
  memory.accept(if part == :middle { :ending } else { :middle }, fresh_phrase("chee-chee"))
  before = copy memory
  memory.accept(part, fresh_phrase("troo-tree"))
  memory.forget(part)
  expect memory == before
}

test "a bird that only ever practiced with a taught phrase fills its place with one that it heard" (
  seed: u32,
) {
  var rng = random.new(seed), songs = three_songs()
  songs[1] = songs[1].with_phrase(:opening, fresh_phrase("chee-chee"))
  var memory = memory_of(songs, edit rng)
  memory.accept(:opening, fresh_phrase("troo-tree"))
  memory.accept(:ending, fresh_phrase("zoo-zoo"))
  memory.practice(each(much_later, 2 * much_later), edit rng)
  before = copy memory
  memory.forget(:opening)
  catchiest = memory.heard[1].song.phrase(:opening)
  expect memory.practiced == before.practiced.map(it => it.with_phrase(:opening, catchiest))
  expect memory.heard == before.heard and memory.taught.keys() == [:ending]
}
