import ./song
import ./songbook { song_spelled }
import ./territories { border_between }

const ripe_old_age = 10 * days_per_year
const western = "zoo-zo wa-we chi-so"
const eastern = "tri-tree sa-se cha-za"

fn newcomer_with(edit flock: Flock, songs: [Str]) -> Newcomer {
  Newcomer { ring: flock.hatch(), practiced: songs.map(song_spelled), journey: [] }
}

// Territory 17 gets four western neighbors and two eastern ones, which are 18 and 34.
fn divided_flock() -> Flock {
  var rng = random.new(1), flock = Flock.founded(edit rng)
  for territory in territories.adjoining(17) {
    newcomer = newcomer_with(edit flock, [if territory is 18 | 34 { eastern } else { western }])
    flock.settle(newcomer, territory, Land {}, ripe_old_age, edit rng)
  }

  flock
}

fn settler_with(songs: [Str], land: Land) -> Adult {
  var rng = random.new(1), flock = divided_flock()
  newcomer = newcomer_with(edit flock, songs)
  flock.settle(newcomer, 17, land, ripe_old_age, edit rng)
  flock.owners[17]
}

test "a settling bird keeps the song that most of its neighbors sing" {
  settler = settler_with([eastern, western, "zoo-zo sa-se cha-za"], Land {})
  expect song.spell(settler.song.tune()) == western
  expect settler.auditions.map(audition => audition.score) == [12, 24, 16]
}

test "a bird behind a hedge isn't a neighbor" {
  hedges = Set.of([border_between(17, 1), border_between(17, 2), border_between(17, 16)])
  expect song.spell(settler_with([western, eastern], Land { hedges }).song.tune()) == eastern
}

test "beside a road the low notes don't count, and a tie goes to the first song" {
  land = Land { noisy: Set.of([17]) }
  settler = settler_with([eastern, western], land)
  expect settler.auditions.map(audition => audition.score) == [12, 12]
  expect song.spell(settler.song.tune()) == eastern
  expect song.spell(settler_with([western, eastern], land).song.tune()) == western
}

test "of two birds that want one territory on the same day, the second is refused" {
  var rng = random.new(1), flock = Flock.founded(edit rng)
  (first, second) = (newcomer_with(edit flock, [western]), newcomer_with(edit flock, [eastern]))
  flock.settle(first, 17, Land {}, ripe_old_age, edit rng)
  expect flock.settle(second, 17, Land {}, ripe_old_age, edit rng) fails Refusal.owner_in_prime
  expect flock.owners[17].ring == first.ring
}

test "a bird can't settle twice, after it has left, or with no song" {
  var rng = random.new(1), flock = Flock.founded(edit rng)
  (settled, gone) = (newcomer_with(edit flock, [western]), newcomer_with(edit flock, [western]))
  silent = newcomer_with(edit flock, [])
  flock.settle(settled, 17, Land {}, ripe_old_age, edit rng)
  flock.leave(gone.ring)
  expect flock.settle(settled, 18, Land {}, ripe_old_age, edit rng) fails Refusal.not_young
  expect flock.settle(gone, 18, Land {}, ripe_old_age, edit rng) fails Refusal.not_young
  expect flock.settle(silent, 18, Land {}, ripe_old_age, edit rng) fails Refusal.has_no_song
}
