// Who sings what the viewer taught. That goes by descent, and never by sound.
import ./flock { Flock }
import ./phrase { Beat, Learning, Phrase, Syllables, has_come_down, source_of }
import ./song { Part }
import ./territories { Territory }

// One of the viewer's lessons. No bird takes two for a part, so no two are equal.
pub data Gift { part: Part, syllables: Syllables, learning: Learning }

// Whether this is the pupil's own phrase from the lesson. It may have heard a tutor on the same
// day.
pub fn Gift.is_taught_in(self, phrase: Phrase, part: Part) -> Bool {
  part == @part and phrase.learning == @learning and phrase.origins.has(:viewer)
}

// The owners who have both of a lesson's syllables, and those who have just one.
pub data Singers { whole: Set<Territory> = Set(), in_part: Set<Territory> = Set() }

// A lesson that no owner sings any of is left out.
pub fn singers_by_gift(flock: Flock) -> Map<Gift, Singers> {
  claim every gift: Gift { is_tallied(result, gift, flock, territories.count) }

  var found = Map<Gift, Singers>()
  for territory in 0..territories.count {
    invariant every gift: Gift { is_tallied(found, gift, flock, territory) }

    for at, part in Part.all {
      invariant every gift: Gift {
        is_tallied(found, gift, flock, if Int(gift.part) < at { territory + 1 } else { territory })
      }

      sung = flock.owners[territory].song.phrase(part)
      (first, second) = (gift_behind(sung, part, 0), gift_behind(sung, part, 1))
      if first == second {
        if first is some(gift) { found.get_or_insert(gift, Singers {}).whole.add(territory) }
      } else {
        if first is some(gift) { found.get_or_insert(gift, Singers {}).in_part.add(territory) }
        if second is some(gift) { found.get_or_insert(gift, Singers {}).in_part.add(territory) }
      }
    }
  }

  found
}

fn gift_behind(sung: Frozen<Phrase>, part: Part, beat: Beat) -> Gift? {
  source = source_of(sung, beat)
  if source.origins[beat] != :viewer { return none }
  Gift { part, syllables: source.syllables, learning: source.learning }
}

// How many of a lesson's two syllables have come down to a territory's owner.
pub spec fn syllables_from(gift: Gift, flock: Flock, territory: Territory) -> Int {
  sung = flock.owners[territory].song.phrases[Int(gift.part)]
  (if has_come_down(sung, 0, gift.learning, gift.syllables) { 1 } else { 0 })
    + (if has_come_down(sung, 1, gift.learning, gift.syllables) { 1 } else { 0 })
}

// How many of the first so many owners have just this many of them.
pub spec fn owners_with(syllables: Int, gift: Gift, flock: Flock, done: Int) -> Int {
  range_list(0, done)
    .count(at => at < territories.count and syllables_from(gift, flock, at) == syllables)
}

// Whether a lesson is credited with just its own singers, among the first so many territories.
pub spec fn is_tallied(found: Map<Gift, Singers>, gift: Gift, flock: Flock, done: Int) -> Bool {
  if found.get(gift) is some(singers) {
    singers.whole.size + singers.in_part.size > 0
      and singers.whole.size == owners_with(2, gift, flock, done)
      and singers.in_part.size == owners_with(1, gift, flock, done)
      and every territory: Territory {
        singers.whole.has(territory)
            == (territory < done and syllables_from(gift, flock, territory) == 2)
          and singers.in_part.has(territory)
            == (territory < done and syllables_from(gift, flock, territory) == 1)
      }
  } else {
    owners_with(2, gift, flock, done) == 0
      and owners_with(1, gift, flock, done) == 0
      and every territory: Territory {
        territory >= done or syllables_from(gift, flock, territory) == 0
      }
  }
}
