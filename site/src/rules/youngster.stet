// A young bird visits a few tutors, practices, and then looks for a territory. It only ever hops to
// a neighboring territory, so it has to find a gap to get past a hedge.
import random { Rng }
import ./calendar { Day }
import ./flock { Adult, Flock, Newcomer }
import ./land { Land, Reach }
import ./memory { Memory }
import ./phrase { Learning, Phrase, Syllables }
import ./ring { Ring }
import ./song { Part }
import ./territories { Territory }

const tutor_visits = 4

// A bird weighs up the territories within this many hops, and each hop takes this much off a score.
const search_hops = 2
const cost_of_a_hop = 3

// A bird that has no territory after this many turns gives up.
const most_turns = 12

// A turn is one hop, and the stay that follows it.
pub table Stage | days_per_turn: Size {
  listening     | 16
  practicing    | 18
  searching     | 9
  leaving       | 16
}

// The last place in `journey` is where the bird is, or is flying to. It began this turn at `from`.
pub type Youngster {
  pub readonly ring: Ring,
  pub readonly stage: Stage = :listening,
  pub readonly memory: Memory = Memory(),
  pub readonly journey: List<Territory>,
  pub readonly from: Territory,
  pub readonly turn_began: Day,
  turns_taken: Size = 0,
} where journey.size > 0
  // The viewer's pupils never give up.
  claim @stage != :leaving or @memory.taught.size == 0

// What becomes of a young bird at the end of its turn.
pub type Outcome = carries_on | settles | is_gone

pub fn Youngster.new(ring: Ring, nest: Territory, today: Day) -> Youngster {
  Youngster { ring, journey: [nest], from: nest, turn_began: today }
}

pub fn Youngster.place(self) -> Territory { @journey[@journey.size - 1] }

pub fn Youngster.is_due(self, today: Day) -> Bool { today >= @turn_began + @stage.days_per_turn }

pub fn Youngster.as_newcomer(self) -> Newcomer {
  Newcomer { ring: @ring, practiced: @memory.practiced, journey: @journey }
}

pub fn Youngster.teach(edit self, part: Part, syllables: Syllables, today: Day) {
  proved require @stage != :leaving and not @memory.taught.has(part)

  @memory.accept(part, Frozen.of(Phrase.taught(syllables, @learning(today))))
}

pub fn Youngster.forget(edit self, part: Part) { @memory.forget(part) }

pub fn Youngster.is_taught(self) -> Bool { @memory.taught.size > 0 }

fn Youngster.learning(self, today: Day) -> Learning {
  Learning { ring: @ring, day: today, place: @place() }
}

pub fn Youngster.take_turn(
  edit self,
  flock: Flock,
  land: Land,
  today: Day,
  edit rng: Rng,
) -> Outcome {
  claim @ring == old @ring
  claim if result == :settles { identical(@memory, old @memory) and @journey == old @journey }
  claim if result == :is_gone { not @is_taught() }
  claim @has_kept_to(land, old self)
  claim @has_learned_only_from(flock.owners[(old self).place()], land, today, old self)

  (@from, @turn_began) = (@place(), today)
  @turns_taken += 1
  match @stage {
    :listening => @listen(flock, land, today, edit rng)
    :practicing | :searching => return @search(flock, land, today, edit rng)
    :leaving => return :is_gone
  }

  :carries_on
}

fn Youngster.listen(edit self, flock: Flock, land: Land, today: Day, edit rng: Rng) {
  here = @place()
  @memory.listen(flock.owners[here], @learning(today), land.noisy.has(here), edit rng)
  if @turns_taken < tutor_visits { return @seek_tutor(flock, land, edit rng) }
  @memory.practice(today, edit rng)
  @stage = :practicing
}

// A bird that the viewer taught draws a crowd. Otherwise about one lesson in twelve would die with
// its pupil, unheard.
fn Youngster.seek_tutor(edit self, flock: Flock, land: Land, edit rng: Rng) {
  celebrity = land.neighbors(@place()).first_where(neighbor => {
    not @journey.has(neighbor) and flock.owners[neighbor].song.has_a_taught_phrase()
  })

  if celebrity is some(territory) { @journey.push(territory) } else { @wander(land, edit rng) }
}

// The viewer's pupils never give up, so that a lesson isn't wasted.
fn Youngster.search(edit self, flock: Flock, land: Land, today: Day, edit rng: Rng) -> Outcome {
  @stage = :searching
  prospect = @best_prospect(flock, land, today)
  if prospect is some(best) and best.hops == 0 { return :settles }

  if @turns_taken >= most_turns and not @is_taught() {
    @stage = :leaving
  } else if prospect is some(best) {
    @journey.push(best.first_hop)
  } else {
    @wander(land, edit rng)
  }

  :carries_on
}

// Of the open territories nearby, the one where a song that it knows would be best understood.
fn Youngster.best_prospect(self, flock: Flock, land: Land, today: Day) -> Reach? {
  land.within_reach(@place(), search_hops)
    .filter(reach => flock.is_open(reach.territory, today))
    .max_by(reach => @best_score(reach.territory, flock, land) - reach.hops * cost_of_a_hop)
}

fn Youngster.best_score(self, territory: Territory, flock: Flock, land: Land) -> Int {
  @memory.practiced.map(song => flock.score(song, territory, land)).max()
    else panic("a bird practices before it searches")
}

// Hops to somewhere new if it can. A bird that's hedged in all round stays put.
fn Youngster.wander(edit self, land: Land, edit rng: Rng) {
  neighbors = land.neighbors(@place())
  unvisited = neighbors.filter(neighbor => not @journey.has(neighbor))
  next = rng.choice(if unvisited.is_empty() { neighbors } else { unvisited }) else return
  @journey.push(next)
}

// Whether it has stayed where it was, or made one hop that no hedge is in the way of.
pub spec fn Youngster.has_kept_to(self, land: Land, was: Youngster) -> Bool {
  @journey == was.journey
    or (@journey == was.journey + [@place()] and land.neighbors(was.place()).has(@place()))
}

// Whether all that's new in what it has heard is this tutor's song, as it sounded where the bird
// was.
pub spec fn Youngster.has_learned_only_from(
  self,
  tutor: Adult,
  land: Land,
  today: Day,
  was: Youngster,
) -> Bool {
  (heard, place) = (@memory.heard, was.place())
  identical(@memory.taught, was.memory.taught)
    and (identical(heard, was.memory.heard)
      or (heard.size == was.memory.heard.size + 1
        and identical(heard[..heard.size - 1], was.memory.heard)
        and heard[heard.size - 1].is_of(
          tutor,
          Learning { ring: was.ring, day: today, place },
          land.noisy.has(place),
        )))
}

// Whether it has all that it had heard, and all it was taught for the other parts of its song.
pub spec fn Youngster.remembers_all_but(self, part: Part, was: Youngster) -> Bool {
  identical(@memory.heard, was.memory.heard) and every other: Part {
    other == part or identical(@memory.taught.get(other), was.memory.taught.get(other))
  }
}

// Whether it's as it was, but for having no lesson for this part. It still practices each of its
// songs, with something else there.
pub spec fn Youngster.has_forgotten_just(self, part: Part, was: Youngster) -> Bool {
  identical(self, Youngster { ..was, memory: @memory })
    and not @memory.taught.has(part)
    and @remembers_all_but(part, was)
    and every before in was.memory.practiced {
      any song in @memory.practiced {
        every other: Part {
          other == part or song.phrase(other).syllables == before.phrase(other).syllables
        }
      }
    }
}
