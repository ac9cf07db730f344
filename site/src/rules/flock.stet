// Who owns each territory, and what they sing. Other modules can only change a Flock through these
// methods, so its rules hold whatever they do.
import random { Rng }
import ./calendar { Day, days_per_year }
import ./land { Land }
import ./phrase { Learning }
import ./ring { Ring }
import ./song { Song, in_common, syllables_per_song }
import ./territories { Territory }

// An adult holds its territory for at least this long, and then until a young bird comes for it.
const shortest_prime = 3 * days_per_year / 2
const longest_prime = 3 * days_per_year

// A practiced song, and how well it matched the neighbors on the day that its bird settled.
pub data Audition { song: Song, score: Int }

// `journey` lists the territories that the bird went through while it was young.
pub data Adult {
  ring: Ring,
  song: Song,
  settled_on: Day,
  old_from: Day,
  journey: List<Territory>,
  auditions: List<Audition> = [],
}

// A young bird that's asking for a territory.
pub data Newcomer { ring: Ring, practiced: List<Song>, journey: List<Territory> }

pub type Refusal = not_young | has_no_song | owner_in_prime

// `young` has the rings of the birds that have hatched, and have neither settled nor left.
pub type Flock { pub readonly owners: List<Adult>, young: Set<Ring> = Set(), next_ring: Ring }
  // Each territory has one owner, and no bird has two territories.
  where owners.size == territories.count
  claim every later in 0..@owners.size {
    every earlier in 0..later { @owners[earlier].ring != @owners[later].ring }
  }
  claim every owner in @owners { owner.ring < @next_ring and not @young.has(owner.ring) }
  claim every ring in @young { ring < @next_ring }
  // An adult's song never changes.
  claim every method {
    every before in old @owners {
      every after in @owners {
        before.ring != after.ring or identical(before.song, after.song)
      }
    }
  }
  // Nor can it leave and come back with another, since only the young settle, and no ring is ever
  // given out again.
  claim every method {
    every at in 0..territories.count {
      identical(@owners[at], (old @owners)[at]) or (old @young).has(@owners[at].ring)
    }
  }
  claim every method {
    @next_ring >= old @next_ring
      and every ring in @young { (old @young).has(ring) or ring >= old @next_ring }
  }

// What those rules add up to over any number of changes: each owner is as it was, or hadn't yet
// settled, and no adult is ever young again.
pub spec fn Flock.comes_after(self, earlier: Flock) -> Bool {
  @next_ring >= earlier.next_ring
    and (every ring in @young { earlier.has_yet_to_settle(ring) })
    and every at in 0..territories.count {
      identical(@owners[at], earlier.owners[at]) or earlier.has_yet_to_settle(@owners[at].ring)
    }
}

pub spec fn Flock.has_yet_to_hatch(self, ring: Ring) -> Bool { ring >= @next_ring }

spec fn Flock.has_yet_to_settle(self, ring: Ring) -> Bool {
  @young.has(ring) or @has_yet_to_hatch(ring)
}

// The first birds have no tutors, so each makes up a song of its own.
pub fn Flock.founded(edit rng: Rng) -> Flock {
  var owners = List<Adult>()
  for place in 0..territories.count {
    invariant owners.size == place and every at in 0..place { owners[at].ring == at }

    song = Song.made_up(Learning { ring: place, day: 0, place }, edit rng)
    old_from = rng.below(longest_prime)
    owners.push(Adult { ring: place, song, settled_on: 0, old_from, journey: [place] })
  }

  Flock { owners, next_ring: territories.count }
}

pub fn Flock.hatch(edit self) -> Ring {
  claim @young.has(result) and not (old @young).has(result)

  ring = @next_ring
  @next_ring += 1
  @young.add(ring)
  ring
}

// A young bird that finds no territory flies off the map.
pub fn Flock.leave(edit self, ring: Ring) { _ = @young.swap_remove(ring) }

pub fn Flock.is_open(self, territory: Territory, today: Day) -> Bool {
  today >= @owners[territory].old_from
}

// How well the neighbors of a territory would understand a song that was sung there.
pub fn Flock.score(self, song: Song, territory: Territory, land: Land) -> Int {
  spec heard = land.neighbors(territory)

  // In a quiet place, full marks go to the song that every neighbor sings, and to no other.
  claim result <= heard.size * syllables_per_song
  claim if not land.noisy.has(territory) {
    (result == heard.size * syllables_per_song)
      == heard.all(neighbor => @owners[neighbor].song.tune() == song.tune())
  }

  claim result
    == heard.sum(neighbor => in_common(song, @owners[neighbor].song, land.noisy.has(territory)))

  is_noisy = land.noisy.has(territory)
  land.neighbors(territory).sum(neighbor => song.likeness(@owners[neighbor].song, is_noisy))
}

// The newcomer takes over from an old owner, and keeps whichever of its songs best matches its new
// neighbors. Of songs that tie, it keeps the one that it practiced first.
pub fn Flock.settle(
  edit self,
  newcomer: Newcomer,
  territory: Territory,
  land: Land,
  today: Day,
  edit rng: Rng,
) {
  spec before = old self

  claim succeeds
    == (before.young.has(newcomer.ring)
      and newcomer.practiced.size > 0
      and today >= before.owners[territory].old_from)
  claim if fails { identical(self, before) } else { @owners[territory].ring == newcomer.ring }
  claim if succeeds {
    any song in newcomer.practiced { identical(song, @owners[territory].song) }
  }

  claim if succeeds {
    every song in newcomer.practiced {
      before.score(song, territory, land) <= before.score(@owners[territory].song, territory, land)
    }
  }

  claim if succeeds {
    @owners[territory].journey == newcomer.journey and @owners[territory].old_from > today
  }

  // The notebook shows each song that it practiced, with its true score.
  claim if succeeds {
    identical(@owners[territory].auditions, newcomer.practiced.map(song => Audition {
      song,
      score: before.score(song, territory, land),
    }))
  }

  // No neighbor is ever disturbed.
  claim every other in 0..territories.count {
    other == territory or identical(@owners[other], before.owners[other])
  }

  if not @young.has(newcomer.ring) { fail Refusal.not_young }
  if not @is_open(territory, today) { fail Refusal.owner_in_prime }
  auditions =
    newcomer.practiced.map(song => Audition { song, score: @score(song, territory, land) })
  best = auditions.max_by(audition => audition.score) else fail Refusal.has_no_song

  _ = @young.swap_remove(newcomer.ring)
  @owners[territory] = Adult {
    ring: newcomer.ring,
    song: best.song,
    settled_on: today,
    old_from: today + shortest_prime + rng.below(longest_prime - shortest_prime),
    journey: newcomer.journey,
    auditions,
  }
}
