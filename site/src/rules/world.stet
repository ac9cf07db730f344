// All the birds on their land, a day at a time. There's nothing here about how they look.
import random { Rng }
import ./calendar { Day, days_per_year, year_of }
import ./census { Census }
import ./flock { Adult, Flock }
import ./land { Land }
import ./memory { Memory }
import ./phrase { Learning, Phrase, Syllables }
import ./ring { Ring }
import ./song { Part }
import ./territories { Territory }
import ./youngster { Youngster }

const daily_hatching_chance = 0.75

// The viewer's lessons carry for this many hops, so they only get past a hedge by going around it.
const earshot = 3

// How long the world remembers a territory's last owner.
pub const farewell_days = 24

pub data Farewell { adult: Adult, territory: Territory, day: Day }

pub type World {
  pub readonly land: Land,
  pub readonly flock: Flock,
  pub readonly youngsters: List<Youngster> = [],
  pub readonly farewells: List<Farewell> = [],
  pub readonly census: Census,
  pub readonly today: Day = 0,
  rng: Rng,
}
  // A territory only ever passes from an old bird to a young one who's there, and who keeps its
  // best song. Birds that settle on the same day do so in turn, so each neighbor that it `met` is
  // the one from before or after.
  claim every pub method { has_settled_fairly(old self, self) }
  // A young bird only ever hops to a neighbor, so a hedge stops it.
  claim every pub method {
    every bird in @youngsters {
      (bird.journey.size == 1 and (old @flock).has_yet_to_hatch(bird.ring))
        or any was in old @youngsters { was.ring == bird.ring and bird.has_kept_to(old @land, was) }
    }
  }
  // Apart from the viewer's lessons, it only learns from the adult who owns the place where it is.
  claim every pub method except [teach, forget] {
    every bird in @youngsters {
      (identical(bird.memory, Memory()) and (old @flock).has_yet_to_hatch(bird.ring))
        or any was in old @youngsters { has_learned_fairly(was, bird, old self, self) }
    }
  }
  // No two young birds share a ring.
  claim every at, bird in @youngsters {
    not @flock.has_yet_to_hatch(bird.ring)
      and every earlier in 0..at { @youngsters[earlier].ring != bird.ring }
  }
  // A pupil of the viewer's stays on the map, with every phrase that it was taught, until it has
  // settled with them all in its song, unless the viewer takes one back.
  claim every pub method except [forget] {
    every was in old @youngsters {
      was.memory.taught.size == 0
        or (any bird in @youngsters { still_has_all_it_was_taught(bird, was) })
        or sings_all_it_was_taught(@flock.owners[was.place()], was)
    }
  }
  // An adult's song never changes here either, as it could if the whole flock were replaced.
  claim every method {
    every before in old @flock.owners {
      every after in @flock.owners {
        before.ring != after.ring or identical(before.song, after.song)
      }
    }
  }
  claim every method { @flock.comes_after(old @flock) }
  // Hedges and roads stay as they were drawn.
  claim every method except [set_land] { identical(@land, old @land) }

pub fn World.new(seed: Int, land: Land) -> World {
  var rng = random.new(seed)
  flock = Flock.founded(edit rng)
  World { land, census: Census.of(flock, 1), flock, rng }
}

pub fn World.set_land(edit self, land: Land) {
  claim identical(self, World { ..old self, land })

  @land = land
}

pub fn World.step(edit self) {
  @today += 1
  @farewells.retain(farewell => @today < farewell.day + farewell_days)

  var departed = List<Ring>()
  for at in 0..@youngsters.size {
    // The birds that are waiting are as they were, and no territory changes hands twice in a day.
    invariant every later in at..@youngsters.size {
      identical(@youngsters[later], (old @youngsters)[later])
    }

    invariant every place in 0..territories.count {
      identical(@flock.owners[place], old @flock.owners[place])
        or @flock.owners[place].old_from > @today
    }

    invariant every done in 0..at {
      has_learned_fairly((old @youngsters)[done], @youngsters[done], old self, self)
        and @youngsters[done].has_kept_to(@land, (old @youngsters)[done])
    }

    invariant every ring in departed {
      any done in 0..at {
        was = (old @youngsters)[done]
        heir = @flock.owners[was.place()]
        was.ring == ring
          and (not was.is_taught()
            or (sings_all_it_was_taught(heir, was) and heir.old_from > @today))
      }
    }

    invariant has_settled_fairly(old self, self) and @flock.comes_after(old @flock)

    if @youngsters[at].is_due(@today) and not @give_turn(at) { departed.push(@youngsters[at].ring) }
  }

  @youngsters.retain(youngster => not departed.has(youngster.ring))
  if @rng.chance(daily_hatching_chance) {
    @youngsters.push(Youngster(@flock.hatch(), @rng.below(territories.count), @today))
  }

  if @today % days_per_year == 0 { @census = Census.of(@flock, year_of(@today)) }
}

// Returns whether the bird is still young and on the map.
fn World.give_turn(edit self, at: Size) -> Bool {
  claim every place in 0..territories.count {
    identical(@flock.owners[place], old @flock.owners[place])
      or keeps_its_best((old @youngsters)[at], @flock.owners[place], place, old @flock, old @land)
  }

  // It takes over from an old bird, and can't be replaced on the same day.
  claim every place in 0..territories.count {
    identical(@flock.owners[place], old @flock.owners[place])
      or (old @flock.owners[place].old_from <= @today < @flock.owners[place].old_from)
  }

  claim if not result and (old @youngsters)[at].is_taught() {
    heir = @flock.owners[(old @youngsters)[at].place()]
    sings_all_it_was_taught(heir, (old @youngsters)[at]) and heir.old_from > @today
  }

  claim @youngsters[at].ring == (old @youngsters)[at].ring
  claim @youngsters[at].has_kept_to(@land, (old @youngsters)[at])
  claim @youngsters[at].has_learned_only_from(
    (old @flock).owners[(old @youngsters)[at].place()],
    @land,
    @today,
    (old @youngsters)[at],
  )
  claim identical(@land, old @land) and @today == old @today
  claim @youngsters.size == (old @youngsters).size
  claim every other in 0..@youngsters.size {
    other == at or identical(@youngsters[other], (old @youngsters)[other])
  }

  outcome = @youngsters[at].take_turn(@flock, @land, @today, edit @rng)
  match outcome {
    :carries_on => {}
    :settles => @settle(at)
    :is_gone => @flock.leave(@youngsters[at].ring)
  }

  outcome == :carries_on
}

fn World.settle(edit self, at: Size) {
  territory = @youngsters[at].place()
  @farewells.push(Farewell { adult: @flock.owners[territory], territory, day: @today })
  @flock.settle(@youngsters[at].as_newcomer(), territory, @land, @today, edit @rng) catch _ {
    panic("a bird asked for a territory that it couldn't have")
  }
}

pub fn World.pupils_in_earshot(self, territory: Territory) -> List<Youngster> {
  claim every side: Set<Territory> {
    if side.has(territory) and @land.encloses(side) { result.all(bird => side.has(bird.place())) }
  }

  nearby = @land.within_reach(territory, earshot)
  @youngsters.filter(
    bird => bird.stage != :leaving and nearby.any(reach => reach.territory == bird.place())
  )
}

// Only a young bird can learn, once for each part of its song, and not after it has given up.
// Returns the phrase as it learned it.
pub fn World.teach(edit self, ring: Ring, part: Part, syllables: Syllables) -> Frozen<Phrase>? {
  spec pupil = (old @youngsters).first_where(youngster => youngster.ring == ring)

  claim (result is not none)
    == (pupil is some(bird) and bird.stage != :leaving and not bird.memory.taught.has(part))
  claim if result is none { identical(self, old self) }
  claim if result is some(given) {
    given.syllables == syllables
      and given.origins.all(origin => origin == :viewer)
      and any bird in @youngsters {
        bird.ring == ring and identical(bird.memory.taught.get(part), some(given))
      }
  }

  // The lesson is put down to today and to where the pupil is, and the pupil forgets nothing else.
  claim if result is some(given) and pupil is some(was) {
    given.learning == Learning { ring, day: @today, place: was.place() }
      and any bird in @youngsters { bird.ring == ring and bird.remembers_all_but(part, was) }
  }

  // Nobody else learns anything.
  claim identical(self, World { ..old self, youngsters: @youngsters })
  claim @youngsters.size == (old @youngsters).size
  claim every at, was in old @youngsters { was.ring == ring or identical(@youngsters[at], was) }

  at = try @youngsters.find_where(youngster => youngster.ring == ring)
  if @youngsters[at].stage == :leaving or @youngsters[at].memory.taught.has(part) { return none }
  @youngsters[at].teach(part, syllables, @today)
  @youngsters[at].memory.taught.get(part)
}

// Takes back a lesson. That's too late once the pupil has settled, and then nothing changes.
pub fn World.forget(edit self, ring: Ring, part: Part) {
  claim identical(self, World { ..old self, youngsters: @youngsters })
  claim @youngsters.size == (old @youngsters).size
  claim every at, was in old @youngsters {
    if was.ring == ring {
      @youngsters[at].has_forgotten_just(part, was)
    } else {
      identical(@youngsters[at], was)
    }
  }

  at = @youngsters.find_where(youngster => youngster.ring == ring) else return
  @youngsters[at].forget(part)
}

spec fn has_settled_fairly(before: World, after: World) -> Bool {
  every place in 0..territories.count {
    identical(after.flock.owners[place], before.flock.owners[place])
      or before.flock.owners[place].old_from <= after.today and any bird in before.youngsters {
        any met: Flock {
          is_between(before.flock, met, after.flock)
            and keeps_its_best(bird, after.flock.owners[place], place, met, before.land)
        }
      }
  }
}

spec fn is_between(before: Flock, met: Flock, after: Flock) -> Bool {
  every place in 0..territories.count {
    identical(met.owners[place], before.owners[place])
      or identical(met.owners[place], after.owners[place])
  }
}

// Whether a young bird has become this adult, with the best of all the songs that it practiced.
spec fn keeps_its_best(
  bird: Youngster,
  heir: Adult,
  place: Territory,
  met: Flock,
  land: Land,
) -> Bool {
  heir.ring == bird.ring
    and place == bird.place()
    and heir.journey == bird.journey
    and (any song in bird.memory.practiced { identical(song, heir.song) })
    and every song in bird.memory.practiced {
      met.score(song, place, land) <= met.score(heir.song, place, land)
    }
}

// The place may have changed hands that day, before the bird's turn or after it.
spec fn has_learned_fairly(was: Youngster, bird: Youngster, before: World, after: World) -> Bool {
  (earlier, later) = (before.flock.owners[was.place()], after.flock.owners[was.place()])
  bird.ring == was.ring
    and (bird.has_learned_only_from(earlier, before.land, after.today, was)
      or bird.has_learned_only_from(later, before.land, after.today, was))
}

spec fn still_has_all_it_was_taught(bird: Youngster, was: Youngster) -> Bool {
  bird.ring == was.ring and every part, given in was.memory.taught {
    identical(bird.memory.taught.get(part), some(given))
  }
}

spec fn sings_all_it_was_taught(heir: Adult, was: Youngster) -> Bool {
  heir.ring == was.ring
    and every part, given in was.memory.taught { identical(heir.song.phrase(part), given) }
}
